       4  header
      10    sender "VISIT"
      21    recipient "HOME1"
      32    sequence 1
      42    currency "EUR"
      51    cutoff 1798761600 (2027-01-01 00:00:00)
      65    exchange_rate
      71      rate_code 1
      81      currency "GBP"
      90      rate 1172300000
     104    exchange_rate
     110      rate_code 2
     120      currency "JPY"
     129      rate 618400000
     143    tax_rate
     149      tax_code 1
     159      millionths 77000
     169    tax_rate
     175      tax_code 2
     185      millionths 88750
     195    time_offset
     201      offset_code 1
     211      minutes 1440
     221  fault
     227    scope "entry"
     238    reason "bad_value"
     253    path "/header/time_offset[4]/minutes"
     289    offset 393
     303    detail "1440 isn't from -720 to 840"
     336  fault
     342    scope "call"
     352    reason "bad_entry"
     367    path "/call[1]/offset_code"
     393    offset 444
     407    detail "the time_offset with code 115 is faulty"
     452    returned_call 1
     466  fault
     472    scope "call"
     482    reason "undefined_code"
     502    path "/call[3]/offset_code"
     528    offset 700
     542    detail "no time_offset has code 99"
     574    returned_call 2
     588  call
     594    subscriber "001015741057000"
     615    start 1798557325 (2026-12-29 15:15:25)
     629    offset_code 1
     639    duration 1254
     649    unknown_7f01 <e610f58d>
     659    charge
     665      local_amount 1104
     675      rate_code 2
     685      amount 683
     695      tax
     701        tax_code 2
     711        tax_amount 61
     721  call
     727    subscriber "001014964737703"
     748    start 1798374193 (2026-12-27 12:23:13)
     762    offset_code 2
     772    duration 629
     782    charge
     788      local_amount 1709
     798      rate_code 1
     808      amount 2003
     818      tax
     824        tax_code 1
     834        tax_amount 154
     844  trailer
     850    call_count 2
     864    charge_count 2
     878    total_amount 2686
     892    total_tax 215
