# twophase

Makes several separate stores all accept or all abandon a payroll run. It's a library for C.
