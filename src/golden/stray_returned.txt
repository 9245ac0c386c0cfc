       4  header
      10    sender "VISIT"
      21    recipient "HOME1"
      32    sequence 1
      42    currency "EUR"
      51    cutoff 1795162112 (2026-11-20 08:08:32)
      65    exchange_rate
      71      rate_code 10
      81      currency "CHF"
      90      rate 1073741824
     104    tax_rate
     110      tax_code 1
     120      millionths 70000
     130      call <00500000000630303130313100600000000a0062000000040000000b>
     164    tax_rate
     170      tax_code 2
     180      millionths 200000
     190    time_offset
     196      offset_code 7
     206      minutes 60
     216    unknown_0100 <2e2e2e2e2e2e2e2e2e2e2e2e2e2e2e2e2e2e2e2e2e2e2e2e2e2e2e2e2e2e2e2e2e2e2e2e2e2e2e2e2e2e2e2e>
     266  fault
     272    scope "batch"
     283    reason "missing"
     296    path "/trailer/call_count"
     321    offset 380
     335    detail "the trailer needs one"
     362  fault
     368    scope "batch"
     379    reason "missing"
     392    path "/trailer/charge_count"
     419    offset 380
     433    detail "the trailer needs one"
     460  fault
     466    scope "batch"
     477    reason "missing"
     490    path "/trailer/total_amount"
     517    offset 380
     531    detail "the trailer needs one"
     558  fault
     564    scope "batch"
     575    reason "missing"
     588    path "/trailer/total_tax"
     612    offset 380
     626    detail "the trailer needs one"
     653  fault
     659    scope "batch"
     670    reason "misplaced"
     685    path "/trailer/call[1]"
     707    offset 386
     721    detail "doesn't belong in the trailer"
     756  fault
     762    scope "entry"
     773    reason "misplaced"
     788    path "/header/tax_rate[1]/call[1]"
     821    offset 130
     835    detail "doesn't belong in the tax_rate"
     871  call
     877    subscriber "001011"
     889    start 1786707968 (2026-08-14 11:46:08)
     903    offset_code 7
     913    duration 60
     923    charge
     929      local_amount 100
     939      rate_code 10
     949      amount 107
     959      tax
     965        tax_code 2
     975        tax_amount 21
     985  trailer
     991    call_count 1
    1005    charge_count 1
    1019    total_amount 107
    1033    total_tax 21
    1047    call <00500000000630303130313100600000000a00620000000400000016>
