Family: Okafor
Mon 1/4 drop-off 8:30am, pickup 7:15 PM   # stuck on the F train
Tue 1/5 8:30am-5:30pm
Wednesday, January 6th
  dropped off at 8:30 a.m.
  picked up at 5:30 p.m.
Jan 7 8:30am to 5:30pm
Fri 1/8 9am-noon
