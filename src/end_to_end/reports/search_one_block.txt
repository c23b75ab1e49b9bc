Left:   entries,rename=replace,unlink=keep,full=short
Right:  records,rename=replace,unlink=keep,full=short
Free:   1 block of 16 bytes, and 1 record if the design has them
Names:  a
Calls:  create mkdir unlink rmdir rename link append truncate stat cat list open read write close
Sizes:  8 or 40 for append and write, 0 or 24 for truncate
Depth:  5, through 11 states. No new state was left, so longer sequences show nothing more.
Found:  3 distinct disagreements

1. What takes up space, and which calls can run out of it?

  1.1 truncate on a file: left fails with no_space, right succeeds
      create a          ok
      truncate a 24     left: error no_space | right: ok

  1.2 create on a new name: left succeeds, right fails with no_space
      mkdir a           ok
      create a/a        left: ok | right: error no_space

  1.3 mkdir on a new name: left succeeds, right fails with no_space
      create a          ok
      open a            ok
      unlink a          ok
      mkdir a           left: ok | right: error no_space
