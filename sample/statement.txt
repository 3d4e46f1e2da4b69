Nanny's statement, Mon Jan 4 to Sun Jan 10, 2027

Day        Levy           Okafor           Shared  Levy solo  Okafor solo
Mon Jan 4  9:00am-5:00pm  8:30am-7:15pm    8h 00m     0h 00m       2h 45m
Tue Jan 5  9:00am-5:00pm  8:30am-5:30pm    8h 00m     0h 00m       1h 00m
Wed Jan 6  9:00am-5:00pm  8:30am-5:30pm    8h 00m     0h 00m       1h 00m
Thu Jan 7  9:00am-5:00pm  8:30am-5:30pm    8h 00m     0h 00m       1h 00m
Fri Jan 8  9:00am-1:07pm  9:00am-12:00pm   3h 00m     1h 07m       0h 00m
Total                                     35h 00m     1h 07m       5h 45m
Worked 41h 52m, with 36h 00m guaranteed and overtime after 40h 00m.

Pay          Paid by      Time    Rate     Amount
Shared       both      35h 00m  $32.50  $1,137.50
Solo         Levy     0h 33.5m  $24.00     $13.40
Solo         Okafor   4h 26.5m  $24.00    $106.60
Overtime     Levy     0h 33.5m  $48.75     $27.22
Overtime     Okafor   1h 18.5m  $48.75     $63.78
Nanny's pay                             $1,348.50

0h 45m of overtime came from Okafor's solo hours.
1h 07m of overtime came from both families' solo hours together, so each takes half.

Shares                Levy   Okafor
Half of $1,137.50  $568.75  $568.75
Own hours           $40.62  $170.38
Owes               $609.37  $739.13
