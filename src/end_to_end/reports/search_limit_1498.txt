Left:   entries,rename=replace,unlink=keep,full=short
Right:  records,rename=replace,unlink=keep,full=short
Free:   4 blocks of 16 bytes, and 4 records if the design has them
Names:  a b c
Calls:  create mkdir unlink rmdir rename link append truncate stat cat list open read write close
Sizes:  8 or 40 for append and write, 0 or 24 for truncate
Depth:  5, through 1,498 states. Longer sequences weren't tried.
Limit:  Cut short by --max-states 1498.
Found:  13 distinct disagreements

1. Can a file have more than one name?

  1.1 link from a file to a new name: left fails with unsupported, right succeeds
      create a          ok
      link a b          left: error unsupported | right: ok

2. What becomes of an open file that loses its last name?

  2.1 rmdir on an empty directory: left fails with not_empty, right succeeds
      mkdir a           ok
      create a/a        ok
      open a/a          ok
      unlink a/a        ok
      rmdir a           left: error not_empty | right: ok

3. What takes up space, and which calls can run out of it?

  3.1 write on a file: left writes part, right succeeds
      create a          ok
      create b          ok
      mkdir c           ok
      append a 40       left: wrote 32 | right: wrote 40

  3.2 mkdir on a new name: left fails with no_space, right succeeds
      create a          ok
      create b          ok
      append a 40       wrote 40
      mkdir c           left: error no_space | right: ok

  3.3 truncate on a file: left fails with no_space, right succeeds
      create a          ok
      create b          ok
      append a 40       wrote 40
      truncate b 24     left: error no_space | right: ok

  3.4 write on a file: they write different parts
      create a          ok
      mkdir b           ok
      mkdir c           ok
      append a 40       left: wrote 16 | right: wrote 32

  3.5 create on a new name: left fails with no_space, right succeeds
      create a          ok
      mkdir b           ok
      append a 40       wrote 40
      create c          left: error no_space | right: ok

  3.6 write on a file: left fails with no_space, right succeeds
      create a          ok
      truncate a 24     ok
      append a 40       wrote 40
      append a 8        left: error no_space | right: wrote 8

  3.7 write on a file: left fails with no_space, right writes part
      create a          ok
      truncate a 24     ok
      append a 40       wrote 40
      append a 40       left: error no_space | right: wrote 16

  3.8 create on a new name: left succeeds, right fails with no_space
      create a          ok
      create b          ok
      mkdir c           ok
      create c/a        ok
      create c/b        left: ok | right: error no_space

  3.9 mkdir on a new name: left succeeds, right fails with no_space
      create a          ok
      create b          ok
      mkdir c           ok
      create c/a        ok
      mkdir c/b         left: ok | right: error no_space

  3.10 rename from a file to a new name: left fails with no_space, right succeeds
      create a          ok
      mkdir b           ok
      create b/a        ok
      append a 40       wrote 40
      rename b/a c      left: error no_space | right: ok

  3.11 rename from a directory to a new name: left fails with no_space, right succeeds
      create a          ok
      mkdir b           ok
      mkdir b/a         ok
      append a 40       wrote 32
      rename b/a c      left: error no_space | right: ok
