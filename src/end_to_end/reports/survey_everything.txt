Allow:  design=entries,records rename=replace,files,refuse unlink=keep,revoke,refuse full=short,spill,refuse
Free:   4 blocks of 16 bytes, and 4 records if the design has them
Names:  a
Calls:  create mkdir unlink rmdir rename link append truncate stat cat list open read write close
Sizes:  8 or 40 for append and write, 0 or 24 for truncate
Depth:  3, over 189 pairs. Longer sequences weren't tried.
Found:  12 distinct disagreements

1. design: entries or records

  None found.

2. rename: replace or files

  2.1 rename from a directory to itself: left succeeds, right fails with exists
      mkdir a           ok
      rename a a        left: ok | right: error exists
    Replay: fsdiff replay --left entries,rename=replace,unlink=keep,full=short --right entries,rename=files,unlink=keep,full=short --blocks 4 --records 4 'mkdir a' 'rename a a'

  2.2 rename from a directory to a directory that isn't empty: left fails with not_empty, right fails with exists
      mkdir a           ok
      mkdir a/a         ok
      rename a/a a      left: error not_empty | right: error exists
    Replay: fsdiff replay --left entries,rename=replace,unlink=keep,full=short --right entries,rename=files,unlink=keep,full=short --blocks 4 --records 4 'mkdir a' 'mkdir a/a' 'rename a/a a'

  2.3 rename from a file to a directory that isn't empty: left fails with is_directory, right fails with exists
      mkdir a           ok
      create a/a        ok
      rename a/a a      left: error is_directory | right: error exists
    Replay: fsdiff replay --left entries,rename=replace,unlink=keep,full=short --right entries,rename=files,unlink=keep,full=short --blocks 4 --records 4 'mkdir a' 'create a/a' 'rename a/a a'

3. rename: replace or refuse

  3.1 rename from a directory to itself: left succeeds, right fails with exists
      mkdir a           ok
      rename a a        left: ok | right: error exists
    Replay: fsdiff replay --left entries,rename=replace,unlink=keep,full=short --right entries,rename=refuse,unlink=keep,full=short --blocks 4 --records 4 'mkdir a' 'rename a a'

  3.2 rename from a file to itself: left succeeds, right fails with exists
      create a          ok
      rename a a        left: ok | right: error exists
    Replay: fsdiff replay --left entries,rename=replace,unlink=keep,full=short --right entries,rename=refuse,unlink=keep,full=short --blocks 4 --records 4 'create a' 'rename a a'

  3.3 rename from a directory to a directory that isn't empty: left fails with not_empty, right fails with exists
      mkdir a           ok
      mkdir a/a         ok
      rename a/a a      left: error not_empty | right: error exists
    Replay: fsdiff replay --left entries,rename=replace,unlink=keep,full=short --right entries,rename=refuse,unlink=keep,full=short --blocks 4 --records 4 'mkdir a' 'mkdir a/a' 'rename a/a a'

  3.4 rename from a file to a directory that isn't empty: left fails with is_directory, right fails with exists
      mkdir a           ok
      create a/a        ok
      rename a/a a      left: error is_directory | right: error exists
    Replay: fsdiff replay --left entries,rename=replace,unlink=keep,full=short --right entries,rename=refuse,unlink=keep,full=short --blocks 4 --records 4 'mkdir a' 'create a/a' 'rename a/a a'

4. rename: files or refuse

  4.1 rename from a file to itself: left succeeds, right fails with exists
      create a          ok
      rename a a        left: ok | right: error exists
    Replay: fsdiff replay --left entries,rename=files,unlink=keep,full=short --right entries,rename=refuse,unlink=keep,full=short --blocks 4 --records 4 'create a' 'rename a a'

5. unlink: keep or revoke

  None found.

6. unlink: keep or refuse

  6.1 unlink on an open file: left succeeds, right fails with busy
      create a          ok
      open a            ok
      unlink a          left: ok | right: error busy
    Replay: fsdiff replay --left entries,rename=replace,unlink=keep,full=short --right entries,rename=replace,unlink=refuse,full=short --blocks 4 --records 4 'create a' 'open a' 'unlink a'

7. unlink: revoke or refuse

  7.1 unlink on an open file: left succeeds, right fails with busy
      create a          ok
      open a            ok
      unlink a          left: ok | right: error busy
    Replay: fsdiff replay --left entries,rename=replace,unlink=revoke,full=short --right entries,rename=replace,unlink=refuse,full=short --blocks 4 --records 4 'create a' 'open a' 'unlink a'

8. full: short or spill

  8.1 write on a file: left writes part, right fails with no_space
      create a          ok
      append a 40       wrote 40
      append a 40       left: wrote 24 | right: error no_space
    Replay: fsdiff replay --left entries,rename=replace,unlink=keep,full=short --right entries,rename=replace,unlink=keep,full=spill --blocks 4 --records 4 'create a' 'append a 40' 'append a 40'

9. full: short or refuse

  9.1 write on a file: left writes part, right fails with no_space
      create a          ok
      append a 40       wrote 40
      append a 40       left: wrote 24 | right: error no_space
    Replay: fsdiff replay --left entries,rename=replace,unlink=keep,full=short --right entries,rename=replace,unlink=keep,full=refuse --blocks 4 --records 4 'create a' 'append a 40' 'append a 40'

10. full: spill or refuse

  None found.
