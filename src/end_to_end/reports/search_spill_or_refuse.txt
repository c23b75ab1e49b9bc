Left:   records,rename=replace,unlink=keep,full=spill
Right:  records,rename=replace,unlink=keep,full=refuse
Free:   2 blocks of 16 bytes, and 4 records if the design has them
Names:  a
Calls:  create mkdir unlink rmdir rename link append truncate stat cat list open read write close
Sizes:  8 or 40 for append and write, 0 or 24 for truncate
Depth:  4, through 23 states. Longer sequences weren't tried.
Found:  3 distinct disagreements

1. What does a failed write leave behind?

  1.1 write on a file: left fails with no_space, right succeeds
      create a          ok
      append a 40       error no_space
      append a 8        left: error no_space | right: wrote 8

  1.2 stat on a file: they tell different things
      create a          ok
      append a 40       error no_space
      stat a            left: file, size 32, links 1 | right: file, size 0, links 1

  1.3 read on a file: they tell different things
      create a          ok
      append a 40       error no_space
      cat a             left: [32 data] | right: []
