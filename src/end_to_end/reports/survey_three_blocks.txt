Allow:  design=entries,records rename=replace unlink=keep full=short,refuse
Free:   3 blocks of 16 bytes, and 4 records if the design has them
Names:  a
Calls:  create unlink rmdir rename append truncate stat cat list open read write close
Sizes:  8 or 40 for append and write, 0 or 24 for truncate
Depth:  6, over 4 pairs. Longer sequences weren't tried.
Found:  6 distinct disagreements

1. design: entries or records

  1.1 write on a file: left fails with no_space, right succeeds
      create a          ok
      truncate a 24     ok
      append a 40       left: error no_space | right: wrote 40
    Replay: fsdiff replay --left entries,rename=replace,unlink=keep,full=refuse --right records,rename=replace,unlink=keep,full=refuse --blocks 3 --records 4 'create a' 'truncate a 24' 'append a 40'

  1.2 write on a file: left writes part, right succeeds
      create a          ok
      truncate a 24     ok
      append a 40       left: wrote 24 | right: wrote 40
    Seen only with: full=short
    Replay: fsdiff replay --left entries,rename=replace,unlink=keep,full=short --right records,rename=replace,unlink=keep,full=short --blocks 3 --records 4 'create a' 'truncate a 24' 'append a 40'

  1.3 write on a file: they write different parts
      create a          ok
      truncate a 24     ok
      append a 8        wrote 8
      append a 40       left: wrote 16 | right: wrote 32
    Seen only with: full=short
    Replay: fsdiff replay --left entries,rename=replace,unlink=keep,full=short --right records,rename=replace,unlink=keep,full=short --blocks 3 --records 4 'create a' 'truncate a 24' 'append a 8' 'append a 40'

  1.4 truncate on a file: left fails with no_space, right succeeds
      create a          ok
      append a 40       wrote 40
      open a            ok
      unlink a          ok
      create a          ok
      truncate a 24     left: error no_space | right: ok
    Replay: fsdiff replay --left entries,rename=replace,unlink=keep,full=short --right records,rename=replace,unlink=keep,full=short --blocks 3 --records 4 'create a' 'append a 40' 'open a' 'unlink a' 'create a' 'truncate a 24'

  1.5 write on a file: left fails with no_space, right writes part
      create a          ok
      truncate a 24     ok
      append a 8        wrote 8
      append a 8        wrote 8
      append a 8        wrote 8
      append a 40       left: error no_space | right: wrote 16
    Seen only with: full=short
    Replay: fsdiff replay --left entries,rename=replace,unlink=keep,full=short --right records,rename=replace,unlink=keep,full=short --blocks 3 --records 4 'create a' 'truncate a 24' 'append a 8' 'append a 8' 'append a 8' 'append a 40'

2. full: short or refuse

  2.1 write on a file: left writes part, right fails with no_space
      create a          ok
      append a 40       wrote 40
      append a 40       left: wrote 8 | right: error no_space
    Replay: fsdiff replay --left entries,rename=replace,unlink=keep,full=short --right entries,rename=replace,unlink=keep,full=refuse --blocks 3 --records 4 'create a' 'append a 40' 'append a 40'
