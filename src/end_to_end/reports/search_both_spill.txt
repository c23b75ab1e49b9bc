Left:   entries,rename=replace,unlink=keep,full=spill
Right:  records,rename=replace,unlink=keep,full=spill
Free:   3 blocks of 16 bytes, and 4 records if the design has them
Names:  a b
Calls:  create mkdir unlink rmdir rename append truncate stat cat list open read write close
Sizes:  8 or 40 for append and write, 0 or 24 for truncate
Depth:  5, through 332 states. Longer sequences weren't tried.
Found:  8 distinct disagreements

1. What becomes of an open file that loses its last name?

  1.1 rmdir on an empty directory: left fails with not_empty, right succeeds
      mkdir a           ok
      create a/a        ok
      open a/a          ok
      unlink a/a        ok
      rmdir a           left: error not_empty | right: ok

2. What takes up space, and which calls can run out of it?

  2.1 write on a file: left fails with no_space, right succeeds
      create a          ok
      truncate a 24     ok
      append a 40       left: error no_space | right: wrote 40

  2.2 truncate on a file: left fails with no_space, right succeeds
      create a          ok
      create b          ok
      append a 40       wrote 40
      truncate b 24     left: error no_space | right: ok

  2.3 mkdir on a new name: left fails with no_space, right succeeds
      create a          ok
      mkdir b           ok
      truncate a 24     ok
      mkdir b/a         left: error no_space | right: ok

  2.4 stat on a file: they tell different things
      create a          ok
      mkdir b           ok
      truncate a 24     ok
      append a 40       error no_space
      stat a            left: file, size 32, links 1 | right: file, size 48, links 1

  2.5 read on a file: they tell different things
      create a          ok
      mkdir b           ok
      truncate a 24     ok
      append a 40       error no_space
      cat a             left: [24 zero, 8 data] | right: [24 zero, 24 data]

  2.6 create on a new name: left succeeds, right fails with no_space
      mkdir a           ok
      create a/a        ok
      create a/b        ok
      mkdir b           ok
      create b/a        left: ok | right: error no_space

  2.7 mkdir on a new name: left succeeds, right fails with no_space
      mkdir a           ok
      create a/a        ok
      create a/b        ok
      mkdir b           ok
      mkdir b/a         left: ok | right: error no_space
