Left:   entries,rename=replace,unlink=revoke,full=spill
Right:  entries,rename=replace,unlink=keep,full=spill
Free:   2 blocks of 16 bytes, and 4 records if the design has them
Names:  a b c
Calls:  create mkdir unlink rmdir rename link append truncate stat cat list open read write close
Sizes:  8 or 40 for append and write, 0 or 24 for truncate
Depth:  7, through 3,626 states. Longer sequences weren't tried.
Found:  15 distinct disagreements

1. What becomes of an open file that loses its last name?

  1.1 read on a file: left fails with stale, right succeeds
      create a          ok
      open a            ok
      unlink a          ok
      read              left: error stale | right: []

  1.2 write on a file: left fails with stale, right succeeds
      create a          ok
      open a            ok
      unlink a          ok
      write 8           left: error stale | right: wrote 8

  1.3 write on a file: left fails with stale, right fails with no_space
      create a          ok
      open a            ok
      unlink a          ok
      write 40          left: error stale | right: error no_space

  1.4 mkdir on a new name: left succeeds, right fails with no_space
      create a          ok
      mkdir b           ok
      open a            ok
      unlink a          ok
      mkdir a           left: ok | right: error no_space

  1.5 rmdir on an empty directory: left succeeds, right fails with not_empty
      mkdir a           ok
      create a/a        ok
      open a/a          ok
      unlink a/a        ok
      rmdir a           left: ok | right: error not_empty

  1.6 truncate on a file: left succeeds, right fails with no_space
      create a          ok
      create b          ok
      append a 8        wrote 8
      open a            ok
      unlink a          ok
      truncate b 24     left: ok | right: error no_space

  1.7 create on a new name: left succeeds, right fails with no_space
      create a          ok
      create b          ok
      append a 40       error no_space
      open a            ok
      unlink a          ok
      create a          left: ok | right: error no_space

  1.8 write on a file: left succeeds, right fails with no_space
      create a          ok
      create b          ok
      append a 40       error no_space
      open a            ok
      unlink a          ok
      append b 8        left: wrote 8 | right: error no_space

  1.9 rename from a file to an open file: left succeeds, right fails with no_space
      create a          ok
      mkdir b           ok
      create b/a        ok
      mkdir b/b         ok
      open a            ok
      rename b/a a      left: ok | right: error no_space

  1.10 rename from a directory to a new name: left succeeds, right fails with no_space
      create a          ok
      mkdir b           ok
      mkdir b/a         ok
      open a            ok
      unlink a          ok
      rename b/a a      left: ok | right: error no_space

  1.11 rename from a directory to an empty directory: left succeeds, right fails with not_empty
      mkdir a           ok
      create a/a        ok
      mkdir b           ok
      open a/a          ok
      unlink a/a        ok
      rename b a        left: ok | right: error not_empty

  1.12 rename from a file to a new name: left succeeds, right fails with no_space
      create a          ok
      create b          ok
      mkdir c           ok
      create c/a        ok
      open c/a          ok
      rename a c/a      ok
      rename b c/b      left: ok | right: error no_space

  1.13 stat on a file: they tell different things
      create a          ok
      create b          ok
      append a 8        wrote 8
      open a            ok
      unlink a          ok
      append b 40       error no_space
      stat b            left: file, size 32, links 1 | right: file, size 16, links 1

  1.14 read on a file: they tell different things
      create a          ok
      create b          ok
      append a 8        wrote 8
      open a            ok
      unlink a          ok
      append b 40       error no_space
      cat b             left: [32 data] | right: [16 data]

  1.15 create on a new name: left fails with no_space, right succeeds
      create a          ok
      create b          ok
      open a            ok
      unlink a          ok
      create a          ok
      append a 40       error no_space
      create c          left: error no_space | right: ok
