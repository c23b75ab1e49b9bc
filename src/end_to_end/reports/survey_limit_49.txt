Allow:  design=entries rename=replace,files unlink=keep full=short,refuse
Free:   4 blocks of 16 bytes, and 4 records if the design has them
Names:  a b c
Calls:  create mkdir unlink rmdir rename link append truncate stat cat list open read write close
Sizes:  8 or 40 for append and write, 0 or 24 for truncate
Depth:  3, over 4 pairs. Longer sequences weren't tried.
Limit:  Cut short by --max-states 49.
Found:  6 distinct disagreements

1. rename: replace or files

  1.1 rename from a directory to itself: left succeeds, right fails with exists
      mkdir a           ok
      rename a a        left: ok | right: error exists
    Replay: fsdiff replay --left entries,rename=replace,unlink=keep,full=short --right entries,rename=files,unlink=keep,full=short --blocks 4 --records 4 'mkdir a' 'rename a a'

  1.2 rename from a directory to a directory that isn't empty: left fails with not_empty, right fails with exists
      mkdir a           ok
      mkdir a/a         ok
      rename a/a a      left: error not_empty | right: error exists
    Replay: fsdiff replay --left entries,rename=replace,unlink=keep,full=short --right entries,rename=files,unlink=keep,full=short --blocks 4 --records 4 'mkdir a' 'mkdir a/a' 'rename a/a a'

  1.3 rename from a directory to an empty directory: left succeeds, right fails with exists
      mkdir a           ok
      mkdir b           ok
      rename a b        left: ok | right: error exists
    Replay: fsdiff replay --left entries,rename=replace,unlink=keep,full=short --right entries,rename=files,unlink=keep,full=short --blocks 4 --records 4 'mkdir a' 'mkdir b' 'rename a b'

  1.4 rename from a file to a directory that isn't empty: left fails with is_directory, right fails with exists
      mkdir a           ok
      create a/a        ok
      rename a/a a      left: error is_directory | right: error exists
    Replay: fsdiff replay --left entries,rename=replace,unlink=keep,full=short --right entries,rename=files,unlink=keep,full=short --blocks 4 --records 4 'mkdir a' 'create a/a' 'rename a/a a'

  1.5 rename from a file to an empty directory: left fails with is_directory, right fails with exists
      create a          ok
      mkdir b           ok
      rename a b        left: error is_directory | right: error exists
    Replay: fsdiff replay --left entries,rename=replace,unlink=keep,full=short --right entries,rename=files,unlink=keep,full=short --blocks 4 --records 4 'create a' 'mkdir b' 'rename a b'

2. full: short or refuse

  2.1 write on a file: left writes part, right fails with no_space
      create a          ok
      append a 40       wrote 40
      append a 40       left: wrote 24 | right: error no_space
    Replay: fsdiff replay --left entries,rename=replace,unlink=keep,full=short --right entries,rename=replace,unlink=keep,full=refuse --blocks 4 --records 4 'create a' 'append a 40' 'append a 40'
