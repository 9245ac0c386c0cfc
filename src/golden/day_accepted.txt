       4  header
      10    sender "VISIT"
      21    recipient "HOME1"
      32    sequence 1
      42    currency "EUR"
      51    cutoff 1798761600 (2027-01-01 00:00:00)
      65    exchange_rate
      71      rate_code 1
      81      currency "JPY"
      90      rate 618400000
     104    tax_rate
     110      tax_code 1
     120      millionths 88750
     130    time_offset
     136      offset_code 1
     146      minutes 540
     156  call
     162    subscriber "001015741057000"
     183    start 1798557325 (2026-12-29 15:15:25)
     197    offset_code 1
     207    duration 1254
     217    unknown_7f01 <e610f58d>
     227    charge
     233      local_amount 1104
     243      rate_code 1
     253      amount 683
     263      tax
     269        tax_code 1
     279        tax_amount 61
     289  trailer
     295    call_count 1
     309    charge_count 1
     323    total_amount 683
     337    total_tax 61
