Allow:  design=entries,records rename=refuse unlink=refuse full=short,refuse
Free:   1 block of 16 bytes, and 1 record if the design has them
Names:  a
Calls:  create unlink rmdir rename append truncate stat cat list open read write close
Sizes:  8 or 40 for append and write, 0 or 24 for truncate
Depth:  6, over 4 pairs. No new state was left, so longer sequences show nothing more.
Found:  2 distinct disagreements

1. design: entries or records

  1.1 truncate on a file: left fails with no_space, right succeeds
      create a          ok
      truncate a 24     left: error no_space | right: ok
    Replay: fsdiff replay --left entries,rename=refuse,unlink=refuse,full=short --right records,rename=refuse,unlink=refuse,full=short --blocks 1 --records 1 'create a' 'truncate a 24'

2. full: short or refuse

  2.1 write on a file: left writes part, right fails with no_space
      create a          ok
      append a 40       left: wrote 16 | right: error no_space
    Replay: fsdiff replay --left entries,rename=refuse,unlink=refuse,full=short --right entries,rename=refuse,unlink=refuse,full=refuse --blocks 1 --records 1 'create a' 'append a 40'
