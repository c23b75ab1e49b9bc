Left:   entries,rename=replace,unlink=keep,full=short
Right:  records,rename=replace,unlink=keep,full=short
Free:   10 blocks of 16 bytes, and 7 records if the design has them
Names:  a b c d
Calls:  create mkdir unlink rmdir rename link append truncate stat cat list open read write close
Sizes:  8 or 40 for append and write, 0 or 24 for truncate
Depth:  4, through 602 states. Longer sequences weren't tried.
Limit:  Cut short by --max-states 602.
Found:  3 distinct disagreements

1. Can a file have more than one name?

  1.1 link from a file to a new name: left fails with unsupported, right succeeds
      create a          ok
      link a b          left: error unsupported | right: ok

2. How large can a file be?

  2.1 write on a file: left succeeds, right writes part
      create a          ok
      append a 8        wrote 8
      append a 40       wrote 40
      append a 40       left: wrote 40 | right: wrote 32

  2.2 write on a file: left succeeds, right fails with too_large
      create a          ok
      append a 40       wrote 40
      append a 40       wrote 40
      append a 8        left: wrote 8 | right: error too_large
