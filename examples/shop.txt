5,010 threads in the dump
      4 deadlocked, in 2 knots
  4,501 behind a deadlock
      1 stranded by a thread that exited
    502 wakeable
      1 running
      1 exited

== DEADLOCK: knot 1 has 2 threads, and holds up 3,501 others ==

  #2 reload
    waits to own lock config, read by #3 pricing
  stack:
    spindle.park+0x30
    config.replace+0x38
    config.watch+0x30

  #3 pricing
    waits to read lock config, queued behind #2 reload
  stack:
    spindle.park+0x30
    config.tax_rate+0x3c
    prices.quote+0x30
    prices.refresh+0x38

== DEADLOCK: knot 2 has 2 threads, and holds up 1,001 others ==

  #4 packer
    waits to send on channel receipts (unbuffered), whose receiving end is with #5 mailer
  stack:
    spindle.park+0x30
    receipts.send+0x34
    stock.reserve+0x34
    orders.pack+0x2c

  #5 mailer
    waits to own lock stock, held by #4 packer
  stack:
    spindle.park+0x30
    stock.level+0x2c
    receipts.mail+0x34

== Stuck behind knot 1 alone: 3,500 threads ==

  #11 http, #12 http, #13 http and 3,497 more
    wait to read lock config, queued behind #2 reload
  stack of these 3,500 threads:
    spindle.park+0x30
    config.get+0x28
    shop.browse+0x2c
    http.serve+0x28

== Stuck behind knot 2 alone: 1,000 threads ==

  #18 http, #19 http, #28 http and 997 more
    wait to send on channel orders (64 of 64 full), whose receiving end is with #4 packer
  stack of these 1,000 threads:
    spindle.park+0x30
    orders.submit+0x34
    shop.checkout+0x34
    http.serve+0x28

== Stuck behind a knot, and also another knot or an exited thread: 1 thread ==

  #10 drain
    waits for #3 pricing to exit
    or for #4 packer to exit
  stack:
    spindle.park+0x30
    spindle.select+0x38
    admin.drain+0x2c

== DEAD END: #6 rotate (exited) holds up 1 thread ==

  #7 logger
    waits to own lock log_file, held by #6 rotate (exited)
  stack:
    spindle.park+0x30
    log.flush+0x24
    log.run+0x1c

== Asleep with a timeout: 1 thread ==

  #8 health
    waits to own lock stock, held by #4 packer
    or for a timeout, due in 1.500s
  stack:
    spindle.park+0x30
    stock.level+0x2c
    health.check+0x30

== Asleep, but might be woken: 501 threads ==

  #20 http, #30 http, #40 http and 497 more
    wait to receive from channel connections (unbuffered), whose sending end is with #1 main
  stack of these 500 threads:
    spindle.park+0x30
    http.next+0x24
    http.serve+0x28

  #1 main
    waits for input or output on descriptor 3
  stack:
    spindle.park+0x30
    net.accept+0x28
    main+0x10

== Running: 1 thread ==

  #9 metrics
  stack:
    metrics.sum+0x2c
    metrics.run+0x2c
