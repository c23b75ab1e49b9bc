Left:   records,rename=replace,unlink=refuse,full=short
Right:  records,rename=replace,unlink=revoke,full=short
Free:   4 blocks of 16 bytes, and 4 records if the design has them
Names:  a b
Calls:  create mkdir unlink rmdir rename link append truncate stat cat list open read write close
Sizes:  8 or 40 for append and write, 0 or 24 for truncate
Depth:  4, through 112 states. Longer sequences weren't tried.
Found:  2 distinct disagreements

1. What becomes of an open file that loses its last name?

  1.1 unlink on an open file: left fails with busy, right succeeds
      create a          ok
      open a            ok
      unlink a          left: error busy | right: ok

  1.2 rename from a file to an open file: left fails with busy, right succeeds
      create a          ok
      create b          ok
      open a            ok
      rename b a        left: error busy | right: ok
