       4  header
      10    sender "VISIT"
      21    recipient "HOME1"
      32    sequence 1
      42    currency "EUR"
      51    cutoff 1798761600 (2027-01-01 00:00:00)
      65    exchange_rate
      71      rate_code 10
      81      currency "USD"
      90      rate 921500000
     104    exchange_rate
     110      rate_code 20
     120      currency "GBP"
     129      rate 1172300000
     143    exchange_rate
     149      rate_code 30
     159      currency "JPY"
     168      rate 618400000
     182    exchange_rate
     188      rate_code 40
     198      currency "CHF"
     207      rate 1064000000
     221    tax_rate
     227      tax_code 5
     237      millionths 200000
     247    tax_rate
     253      tax_code 15
     263      millionths 77000
     273    tax_rate
     279      tax_code 25
     289      millionths 88750
     299    time_offset
     305      offset_code 7
     315      minutes -300
     325    time_offset
     331      offset_code 8
     341      minutes 0
     351    time_offset
     357      offset_code 9
     367      minutes 540
     377  fault
     383    scope "call"
     393    reason "misplaced"
     408    path "/call[2]/sequence"
     431    offset 633
     445    detail "doesn't belong in the call"
     477    returned_call 1
     491  call
     497    subscriber "001019327727011"
     518    start 1798389331 (2026-12-27 16:35:31)
     532    offset_code 9
     542    duration 1079
     552    charge
     558      local_amount 92
     568      rate_code 40
     578      amount 98
     588      tax
     594        tax_code 15
     604        tax_amount 8
     614    sequence <00000001>
     624  trailer
     630    call_count 1
     644    charge_count 1
     658    total_amount 98
     672    total_tax 8
