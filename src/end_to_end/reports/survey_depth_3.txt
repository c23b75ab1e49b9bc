Allow:  design=entries,records rename=files,refuse unlink=keep full=short
Free:   4 blocks of 16 bytes, and 4 records if the design has them
Names:  a b c
Calls:  create mkdir unlink rmdir rename link append truncate stat cat list open read write close
Sizes:  8 or 40 for append and write, 0 or 24 for truncate
Depth:  3, over 4 pairs. Longer sequences weren't tried.
Found:  4 distinct disagreements

1. design: entries or records

  1.1 link from a file to a new name: left fails with unsupported, right succeeds
      create a          ok
      link a b          left: error unsupported | right: ok
    Replay: fsdiff replay --left entries,rename=files,unlink=keep,full=short --right records,rename=files,unlink=keep,full=short --blocks 4 --records 4 'create a' 'link a b'

2. rename: files or refuse

  2.1 rename from a file to itself: left succeeds, right fails with exists
      create a          ok
      rename a a        left: ok | right: error exists
    Replay: fsdiff replay --left entries,rename=files,unlink=keep,full=short --right entries,rename=refuse,unlink=keep,full=short --blocks 4 --records 4 'create a' 'rename a a'

  2.2 rename from a directory to a file: left fails with not_directory, right fails with exists
      create a          ok
      mkdir b           ok
      rename b a        left: error not_directory | right: error exists
    Replay: fsdiff replay --left entries,rename=files,unlink=keep,full=short --right entries,rename=refuse,unlink=keep,full=short --blocks 4 --records 4 'create a' 'mkdir b' 'rename b a'

  2.3 rename from a file to a file: left succeeds, right fails with exists
      create a          ok
      create b          ok
      rename a b        left: ok | right: error exists
    Replay: fsdiff replay --left entries,rename=files,unlink=keep,full=short --right entries,rename=refuse,unlink=keep,full=short --blocks 4 --records 4 'create a' 'create b' 'rename a b'
