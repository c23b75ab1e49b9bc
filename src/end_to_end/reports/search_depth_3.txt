Left:   entries,rename=replace,unlink=keep,full=short
Right:  records,rename=replace,unlink=keep,full=short
Free:   4 blocks of 16 bytes, and 4 records if the design has them
Names:  a b c
Calls:  create mkdir unlink rmdir rename link append truncate stat cat list open read write close
Sizes:  8 or 40 for append and write, 0 or 24 for truncate
Depth:  3, through 49 states. Longer sequences weren't tried.
Found:  1 distinct disagreement

1. Can a file have more than one name?

  1.1 link from a file to a new name: left fails with unsupported, right succeeds
      create a          ok
      link a b          left: error unsupported | right: ok
