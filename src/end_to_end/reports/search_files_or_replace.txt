Left:   entries,rename=files,unlink=keep,full=short
Right:  entries,rename=replace,unlink=keep,full=short
Free:   4 blocks of 16 bytes, and 4 records if the design has them
Names:  a b
Calls:  create mkdir unlink rmdir rename link append truncate stat cat list open read write close
Sizes:  8 or 40 for append and write, 0 or 24 for truncate
Depth:  3, through 25 states. Longer sequences weren't tried.
Found:  5 distinct disagreements

1. What does rename do when the new name is taken?

  1.1 rename from a directory to itself: left fails with exists, right succeeds
      mkdir a           ok
      rename a a        left: error exists | right: ok

  1.2 rename from a file to an empty directory: left fails with exists, right fails with is_directory
      create a          ok
      mkdir b           ok
      rename a b        left: error exists | right: error is_directory

  1.3 rename from a file to a directory that isn't empty: left fails with exists, right fails with is_directory
      mkdir a           ok
      create a/a        ok
      rename a/a a      left: error exists | right: error is_directory

  1.4 rename from a directory to an empty directory: left fails with exists, right succeeds
      mkdir a           ok
      mkdir b           ok
      rename a b        left: error exists | right: ok

  1.5 rename from a directory to a directory that isn't empty: left fails with exists, right fails with not_empty
      mkdir a           ok
      mkdir a/a         ok
      rename a/a a      left: error exists | right: error not_empty
