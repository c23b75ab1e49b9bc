Allow:  design=entries,records rename=replace unlink=keep,revoke full=short,refuse
Free:   4 blocks of 16 bytes, and 4 records if the design has them
Names:  a b c
Calls:  create mkdir unlink rmdir rename link append truncate stat cat list open read write close
Sizes:  8 or 40 for append and write, 0 or 24 for truncate
Depth:  4, over 12 pairs. Only some longer sequences were tried.
Limit:  Cut short by --max-states 1000.
Found:  21 distinct disagreements

1. design: entries or records

  1.1 link from a file to a new name: left fails with unsupported, right succeeds
      create a          ok
      link a b          left: error unsupported | right: ok
    Replay: fsdiff replay --left entries,rename=replace,unlink=keep,full=short --right records,rename=replace,unlink=keep,full=short --blocks 4 --records 4 'create a' 'link a b'

  1.2 create on a new name: left fails with no_space, right succeeds
      create a          ok
      mkdir b           ok
      append a 40       wrote 40
      create c          left: error no_space | right: ok
    Replay: fsdiff replay --left entries,rename=replace,unlink=keep,full=short --right records,rename=replace,unlink=keep,full=short --blocks 4 --records 4 'create a' 'mkdir b' 'append a 40' 'create c'

  1.3 mkdir on a new name: left fails with no_space, right succeeds
      create a          ok
      create b          ok
      append a 40       wrote 40
      mkdir c           left: error no_space | right: ok
    Replay: fsdiff replay --left entries,rename=replace,unlink=keep,full=short --right records,rename=replace,unlink=keep,full=short --blocks 4 --records 4 'create a' 'create b' 'append a 40' 'mkdir c'

  1.4 truncate on a file: left fails with no_space, right succeeds
      create a          ok
      create b          ok
      append a 40       wrote 40
      truncate b 24     left: error no_space | right: ok
    Replay: fsdiff replay --left entries,rename=replace,unlink=keep,full=short --right records,rename=replace,unlink=keep,full=short --blocks 4 --records 4 'create a' 'create b' 'append a 40' 'truncate b 24'

  1.5 write on a file: left fails with no_space, right fails with too_large
      create a          ok
      truncate a 24     ok
      append a 40       wrote 40
      append a 40       left: error no_space | right: error too_large
    Seen only with: full=refuse
    Replay: fsdiff replay --left entries,rename=replace,unlink=keep,full=refuse --right records,rename=replace,unlink=keep,full=refuse --blocks 4 --records 4 'create a' 'truncate a 24' 'append a 40' 'append a 40'

  1.6 write on a file: left fails with no_space, right succeeds
      create a          ok
      truncate a 24     ok
      append a 40       wrote 40
      append a 8        left: error no_space | right: wrote 8
    Replay: fsdiff replay --left entries,rename=replace,unlink=keep,full=short --right records,rename=replace,unlink=keep,full=short --blocks 4 --records 4 'create a' 'truncate a 24' 'append a 40' 'append a 8'

  1.7 write on a file: left fails with no_space, right writes part
      create a          ok
      truncate a 24     ok
      append a 40       wrote 40
      append a 40       left: error no_space | right: wrote 16
    Seen only with: full=short
    Replay: fsdiff replay --left entries,rename=replace,unlink=keep,full=short --right records,rename=replace,unlink=keep,full=short --blocks 4 --records 4 'create a' 'truncate a 24' 'append a 40' 'append a 40'

  1.8 write on a file: left writes part, right succeeds
      create a          ok
      create b          ok
      mkdir c           ok
      append a 40       left: wrote 32 | right: wrote 40
    Seen only with: full=short
    Replay: fsdiff replay --left entries,rename=replace,unlink=keep,full=short --right records,rename=replace,unlink=keep,full=short --blocks 4 --records 4 'create a' 'create b' 'mkdir c' 'append a 40'

  1.9 write on a file: they write different parts
      create a          ok
      mkdir b           ok
      mkdir c           ok
      append a 40       left: wrote 16 | right: wrote 32
    Seen only with: full=short
    Replay: fsdiff replay --left entries,rename=replace,unlink=keep,full=short --right records,rename=replace,unlink=keep,full=short --blocks 4 --records 4 'create a' 'mkdir b' 'mkdir c' 'append a 40'

  1.10 create on a new name: left succeeds, right fails with no_space
      create a          ok
      create b          ok
      mkdir c           ok
      create c/a        ok
      create c/b        left: ok | right: error no_space
    Replay: fsdiff replay --left entries,rename=replace,unlink=keep,full=short --right records,rename=replace,unlink=keep,full=short --blocks 4 --records 4 'create a' 'create b' 'mkdir c' 'create c/a' 'create c/b'

  1.11 mkdir on a new name: left succeeds, right fails with no_space
      create a          ok
      create b          ok
      mkdir c           ok
      create c/a        ok
      mkdir c/b         left: ok | right: error no_space
    Replay: fsdiff replay --left entries,rename=replace,unlink=keep,full=short --right records,rename=replace,unlink=keep,full=short --blocks 4 --records 4 'create a' 'create b' 'mkdir c' 'create c/a' 'mkdir c/b'

  1.12 rename from a directory to a new name: left fails with no_space, right succeeds
      create a          ok
      mkdir b           ok
      mkdir b/a         ok
      append a 40       wrote 32
      rename b/a c      left: error no_space | right: ok
    Replay: fsdiff replay --left entries,rename=replace,unlink=keep,full=short --right records,rename=replace,unlink=keep,full=short --blocks 4 --records 4 'create a' 'mkdir b' 'mkdir b/a' 'append a 40' 'rename b/a c'

  1.13 rename from a file to a new name: left fails with no_space, right succeeds
      create a          ok
      mkdir b           ok
      create b/a        ok
      append a 40       wrote 40
      rename b/a c      left: error no_space | right: ok
    Replay: fsdiff replay --left entries,rename=replace,unlink=keep,full=short --right records,rename=replace,unlink=keep,full=short --blocks 4 --records 4 'create a' 'mkdir b' 'create b/a' 'append a 40' 'rename b/a c'

  1.14 rmdir on an empty directory: left fails with not_empty, right succeeds
      mkdir a           ok
      create a/a        ok
      open a/a          ok
      unlink a/a        ok
      rmdir a           left: error not_empty | right: ok
    Cut short before it could tell which rules this needs.
    Replay: fsdiff replay --left entries,rename=replace,unlink=keep,full=short --right records,rename=replace,unlink=keep,full=short --blocks 4 --records 4 'mkdir a' 'create a/a' 'open a/a' 'unlink a/a' 'rmdir a'

2. unlink: keep or revoke

  2.1 read on a file: left succeeds, right fails with stale
      create a          ok
      open a            ok
      unlink a          ok
      read              left: [] | right: error stale
    Replay: fsdiff replay --left entries,rename=replace,unlink=keep,full=short --right entries,rename=replace,unlink=revoke,full=short --blocks 4 --records 4 'create a' 'open a' 'unlink a' 'read'

  2.2 write on a file: left succeeds, right fails with stale
      create a          ok
      open a            ok
      unlink a          ok
      write 8           left: wrote 8 | right: error stale
    Replay: fsdiff replay --left entries,rename=replace,unlink=keep,full=short --right entries,rename=replace,unlink=revoke,full=short --blocks 4 --records 4 'create a' 'open a' 'unlink a' 'write 8'

  2.3 rmdir on an empty directory: left fails with not_empty, right succeeds
      mkdir a           ok
      create a/a        ok
      open a/a          ok
      unlink a/a        ok
      rmdir a           left: error not_empty | right: ok
    Cut short before it could tell which rules this needs.
    Replay: fsdiff replay --left entries,rename=replace,unlink=keep,full=refuse --right entries,rename=replace,unlink=revoke,full=refuse --blocks 4 --records 4 'mkdir a' 'create a/a' 'open a/a' 'unlink a/a' 'rmdir a'

  2.4 write on a file: left fails with no_space, right fails with stale
      create a          ok
      append a 40       wrote 40
      open a            ok
      unlink a          ok
      write 40          left: error no_space | right: error stale
    Cut short before it could tell which rules this needs.
    Replay: fsdiff replay --left entries,rename=replace,unlink=keep,full=refuse --right entries,rename=replace,unlink=revoke,full=refuse --blocks 4 --records 4 'create a' 'append a 40' 'open a' 'unlink a' 'write 40'

  2.5 write on a file: left writes part, right fails with stale
      create a          ok
      append a 40       wrote 40
      open a            ok
      unlink a          ok
      write 40          left: wrote 24 | right: error stale
    Cut short before it could tell which rules this needs.
    Replay: fsdiff replay --left entries,rename=replace,unlink=keep,full=short --right entries,rename=replace,unlink=revoke,full=short --blocks 4 --records 4 'create a' 'append a 40' 'open a' 'unlink a' 'write 40'

3. full: short or refuse

  3.1 write on a file: left writes part, right fails with no_space
      create a          ok
      append a 40       wrote 40
      append a 40       left: wrote 24 | right: error no_space
    Replay: fsdiff replay --left entries,rename=replace,unlink=keep,full=short --right entries,rename=replace,unlink=keep,full=refuse --blocks 4 --records 4 'create a' 'append a 40' 'append a 40'

  3.2 write on a file: left writes part, right fails with too_large
      create a          ok
      truncate a 24     ok
      append a 40       wrote 40
      append a 40       left: wrote 16 | right: error too_large
    Seen only with: design=records
    Replay: fsdiff replay --left records,rename=replace,unlink=keep,full=short --right records,rename=replace,unlink=keep,full=refuse --blocks 4 --records 4 'create a' 'truncate a 24' 'append a 40' 'append a 40'
