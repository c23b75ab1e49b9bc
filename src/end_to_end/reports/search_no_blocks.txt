Left:   records,rename=replace,unlink=keep,full=short
Right:  records,rename=replace,unlink=keep,full=short
Free:   0 blocks of 16 bytes, and 1 record if the design has them
Names:  a
Calls:  create mkdir unlink rmdir rename link append stat cat list open read write close
Sizes:  8 or 40 for append and write, 0 or 24 for truncate
Depth:  4, through 4 states. No new state was left, so longer sequences show nothing more.
Found:  0 distinct disagreements
