Left:   entries,rename=replace,unlink=keep,full=short
Right:  records,rename=replace,unlink=keep,full=short
Free:   4 blocks of 16 bytes, and 4 records if the design has them
Names:  a b c
Calls:  create mkdir unlink rmdir rename link append truncate stat cat list open read write close
Sizes:  8 or 40 for append and write, 0 or 24 for truncate
Depth:  3, through 100 states. Only some longer sequences were tried.
Limit:  Cut short by --max-states 100.
Found:  8 distinct disagreements

1. Can a file have more than one name?

  1.1 link from a file to a new name: left fails with unsupported, right succeeds
      create a          ok
      link a b          left: error unsupported | right: ok

2. What takes up space, and which calls can run out of it?

  2.1 write on a file: left writes part, right succeeds
      create a          ok
      create b          ok
      mkdir c           ok
      append a 40       left: wrote 32 | right: wrote 40

  2.2 mkdir on a new name: left fails with no_space, right succeeds
      create a          ok
      create b          ok
      append a 40       wrote 40
      mkdir c           left: error no_space | right: ok

  2.3 truncate on a file: left fails with no_space, right succeeds
      create a          ok
      create b          ok
      append a 40       wrote 40
      truncate b 24     left: error no_space | right: ok

  2.4 write on a file: they write different parts
      create a          ok
      mkdir b           ok
      mkdir c           ok
      append a 40       left: wrote 16 | right: wrote 32

  2.5 create on a new name: left fails with no_space, right succeeds
      create a          ok
      mkdir b           ok
      append a 40       wrote 40
      create c          left: error no_space | right: ok

  2.6 write on a file: left fails with no_space, right succeeds
      create a          ok
      truncate a 24     ok
      append a 40       wrote 40
      append a 8        left: error no_space | right: wrote 8

  2.7 write on a file: left fails with no_space, right writes part
      create a          ok
      truncate a 24     ok
      append a 40       wrote 40
      append a 40       left: error no_space | right: wrote 16
