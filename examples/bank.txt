5,003 threads in the dump
  5,003 wakeable
No deadlock was found.

== STALL 1: 1 wakeable thread delays 5,000 others ==

  #1 refresh
    waits for input or output on descriptor 7
  stack:
    spindle.park+0x30
    net.read+0x20
    rates.fetch+0x2c

== STALL 2: a loop of 2 threads delays 0 others ==

  #2 debit
    waits to own lock savings, held by #3 credit
    or for a timeout, due in 86400.000s
  #3 credit
    waits to own lock checking, held by #2 debit
  stack of these 2 threads:
    spindle.park+0x30
    accounts.transfer+0x44

== Delayed by stall 1 alone: 5,000 threads ==

  #4 http, #5 http, #6 http and 4,997 more
    wait to read lock rates, held by #1 refresh
  stack of these 5,000 threads:
    spindle.park+0x30
    rates.get+0x24
    http.serve+0x28
