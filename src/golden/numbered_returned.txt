       4  header
      10    sender "VISIT"
      21    recipient "HOME1"
      32    sequence 41
      42    currency "EUR"
      51    cutoff 1798761600 (2027-01-01 00:00:00)
      65    exchange_rate
      71      rate_code 1
      81      currency "CHF"
      90      rate 1064000000
     104    tax_rate
     110      tax_code 1
     120      millionths 77000
     130    time_offset
     136      offset_code 1
     146      minutes 540
     156  fault
     162    scope "call"
     172    reason "wrong_tax"
     187    path "/call[2]/charge[1]/tax[1]/tax_amount"
     229    offset 623
     243    detail "is 9, but the tax rate gives 8"
     279    returned_call 1
     293  call
     299    subscriber "001019327727011"
     320    start 1798389331 (2026-12-27 16:35:31)
     334    offset_code 1
     344    duration 1079
     354    charge
     360      local_amount 92
     370      rate_code 1
     380      amount 98
     390      tax
     396        tax_code 1
     406        tax_amount 9
     416  trailer
     422    call_count 1
     436    charge_count 1
     450    total_amount 98
     464    total_tax 9
