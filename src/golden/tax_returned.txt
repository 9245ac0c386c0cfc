       4  header
      10    sender "VISIT"
      21    recipient "HOME1"
      32    sequence 1
      42    currency "EUR"
      51    cutoff 1795162112 (2026-11-20 08:08:32)
      65    exchange_rate
      71      rate_code 10
      81      currency "CHF"
      90      rate 1073741824
     104    tax_rate
     110      tax_code 1
     120      millionths 70000
     130    tax_rate
     136      tax_code 2
     146      millionths 200000
     156    time_offset
     162      offset_code 7
     172      minutes 60
     182    unknown_0100 <2e2e2e2e2e2e2e2e2e2e2e2e2e2e2e2e2e2e2e2e2e2e2e2e2e2e2e2e2e2e2e2e2e2e2e2e2e2e2e2e2e2e2e2e2e2e2e2e2e2e2e2e2e2e2e2e2e2e2e2e2e2e2e2e2e2e2e2e2e2e2e2e2e2e2e2e2e2e>
     266  fault
     272    scope "batch"
     283    reason "missing"
     296    path "/trailer/call_count"
     321    offset 646
     335    detail "the trailer needs one"
     362  fault
     368    scope "batch"
     379    reason "missing"
     392    path "/trailer/charge_count"
     419    offset 646
     433    detail "the trailer needs one"
     460  fault
     466    scope "batch"
     477    reason "missing"
     490    path "/trailer/total_amount"
     517    offset 646
     531    detail "the trailer needs one"
     558  fault
     564    scope "batch"
     575    reason "missing"
     588    path "/trailer/total_tax"
     612    offset 646
     626    detail "the trailer needs one"
     653  fault
     659    scope "call"
     669    reason "misplaced"
     684    path "/call[1]/tax[1]"
     705    offset 389
     719    detail "doesn't belong in the call"
     751    returned_call 1
     765  fault
     771    scope "call"
     781    reason "wrong_size"
     797    path "/call[2]/charge[1]/tax[1]/tax_code"
     837    offset 622
     851    detail "an int32 can't have a length of 8"
     890    returned_call 2
     904  call
     910    subscriber "001010000000001"
     931    start 1786707968 (2026-08-14 11:46:08)
     945    offset_code 7
     955    duration 60
     965    charge
     971      local_amount 100
     981      rate_code 10
     991      amount 107
    1001      tax
    1007        tax_code 2
    1017        tax_amount 21
    1027    tax <0031000000040000000100710000000400000007>
    1053    unknown_0100 <2e2e2e2e2e2e2e2e2e2e2e2e2e2e2e2e2e2e2e2e2e2e2e2e2e2e2e2e2e2e2e2e2e2e2e2e2e2e2e2e2e2e2e2e2e2e2e2e2e2e2e2e2e2e2e2e2e2e2e2e2e2e2e2e2e2e2e2e2e2e2e2e2e2e2e2e2e2e2e2e2e2e2e2e2e2e2e2e2e2e2e2e2e2e2e2e2e2e2e2e2e2e2e2e2e2e2e>
    1166  call
    1172    subscriber "001011"
    1184    start 1786707968 (2026-08-14 11:46:08)
    1198    offset_code 7
    1208    duration 60
    1218    charge
    1224      local_amount 50
    1234      rate_code 10
    1244      amount 54
    1254      tax
    1260        tax_code <0000000000000001>
    1274        tax_amount 11
    1284  trailer
    1290    call_count 2
    1304    charge_count 2
    1318    total_amount 161
    1332    total_tax 32
