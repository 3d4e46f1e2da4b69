Solo rate: $24.00
Shared rate: $32.50      # for both families together
Overtime rate: $48.75
Overtime after: 40 hours
Guaranteed rate: $32.50
Guaranteed hours: 36
