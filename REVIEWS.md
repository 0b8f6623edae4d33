# Reviews

## 9 January 2027, of 51f37f6

All of this was seen in the built page, in Chromium. *Float*, *Full* and *Evening* are as in TICKET.md: readings ten minutes apart, from 09:00 on 5 January 2026.

### What was tried

- The ticket's first case, the edges of the 30 minutes, odd times and settings, and a phone's width.
- 70 random logs with gaps, spikes, dips and her times, against a model written apart from the program. The full and empty points, the uncertain readings and the capacities all agreed. Each recommended capacity prevented all that could be judged, and one Ah less didn't. No proved rule was seen to fail.
- About 20 kinds of header, a log pasted twice, one log after another, one reading alone, dates from 1970 to 2099, the autumn hour, and a file of 37 MB.
- Two tabs, a frozen tab, going away and back, reloading, adding and replacing.

### Bugs, worst first

**1. Apply, in a Battery dialog that was open already, erases the times and settings saved from another tab.**

- *Input:* Paste Float, Evening in tab A. Open the page in tab B, and open Battery there. In A, enter `2026-01-05 09:50` and Apply, which gives 81 Ah. In B, change only the label to 100, and Apply.
- *Right:* Her time stays, or she's asked. She didn't touch that field, and the ticket says that the times are kept.
- *Seen:* The field is empty in A after a reload, and the capacity is "Unknown" again. Neither tab says anything, and the times can't be got back.
- *The sample's settings can overwrite hers too.* With the time and a label of 100 saved, choose Sample year in B, open Battery and set "Held for" to 40. In A, enter 20 under What if. Apply in B. README.md says that settings made on the sample last only while it's open. But her own are now the sample's, for good: 400 Ah, 40 minutes and no times.

**2. A line about the logger is taken for the header, and the real header is thrown out.**

- *Input:* These two lines, and then Full, Evening in the last two columns, with 18 V and the charging current, or 0, in the panels' columns.

  ```
  Cabin logger,12 V,500 A shunt,,
  time,PV voltage,PV current,Battery voltage,Battery current
  ```
- *Right:* 81 Ah, and 1.02 kWh out. README.md says that the panels' columns are passed over, and that a doubtful choice gets a warning.
- *Seen:* The panels' columns are read, so there's no capacity, 0 Wh out, and "At least 11 h 10 min" in the dark for a blackout of an hour. The preview says "from “12 V” and “500 A shunt”" and calls line 2 unreadable, but gives no warning about the columns.
- With `Cabin logger, 12 V, 500 A shunt` above the page's own header, `time,volts,amps,gauge`, it says "No readings were found".

**3. "State of health" is taken for the gauge.**

- *Input:* Full, Evening under `Time,Voltage,Current,State of health,State of charge`, with 98 and 45 in the last two columns.
- *Right:* "The lights failed once, with the gauge reading 45%."
- *Seen:* "…with the gauge reading 98%." The preview doesn't name the gauge's column or its value, so nothing shows the mistake. A column `Min SOC` or `SOC limit` is preferred to `State of charge` too.

**4. A charger's current is taken for the battery's, with no warning.**

- *Input:* Full, Evening under `Time,Voltage,Current,Battery charger current`, where the last column has the charging current, or 0.
- *Right:* 81 Ah and 1.02 kWh out, from `Current`, or else the warning that README.md promises for a doubtful choice.
- *Seen:* No capacity, and 0 Wh out. The preview names the charger's column, but doesn't warn. Nor does it for `Time,Battery voltage,Battery charging current,Load current`, though it does if "charging" is spelled "charge".

**5. "Add to mine" changes voltages that she set herself.**

- *Input:* Paste Float, Evening, and set the full voltage to 14.4 and the empty one to 11.8. Add 100 readings at 25.2 V, −3 A from 09:00 on 6 January, as from a second bank.
- *Right:* They stay. README.md says that they're fitted again "unless she has changed them from what fitted".
- *Seen:* They're saved as 28.8 and 23.6 without a word, and the first day is now dark for "At least 11 h 10 min".

### For the owner to decide

These look deliberate, or could fairly be wanted, but each could hurt her.

- **Should "Add to mine" say when it overwrites readings?** Adding 74 other readings with the times of Full, Evening replaced them all for good, blackout included, with no question or count. A slip can do that, since `1/5/2026` is read as 1 May unless she ticks "Month comes first" for each paste.
- **Should a click outside Battery close it?** It drops all the times that she has typed. The paste dialog stays open for that reason.
- **Should her word outrank a spike?** README.md asks this too. With Float's last reading at 14.4 V, 09:50 isn't used, for a reason that the ticket doesn't give. But a lone high reading that ends the log is made full.
- **Should an unlikely capacity be marked?** Each of these is shown like any other estimate:
  - A wrong time, 17:30, in Float, Evening gives 5.0 Ah.
  - Five readings at 14.4 V and 0 A straight after a blackout count as full, though nothing has gone in, as when a cold lithium battery refuses charge. The next blackout gave 5.4 Ah.
  - A kettle of one reading, followed by 12.3 V and −0.2 A, is called a blackout, and gave 28 Ah.
  - A run of three weeks, with a sensor that reads 0.06 A high, gives 272 Ah for 302.
  - A hole of 80 minutes, where a logger goes from every minute to every hour, isn't a gap. The run across it gives a capacity, and its charge isn't uncertain.
- **Is the count of blackouts good enough?** One that's followed at once by charging is missed, and the page says "These readings show no blackout". One with a single reading missing in the middle, while the voltage is still low, is "The lights failed twice".
- **Should a change of units be refused?** A row of units under the header (`,V,mA`), or a second log with its own header in mA, is reported as one unreadable line. Its currents up to 2,000 mA are then read as amps, which gave 102 kWh out for 102 Wh.
- **Is a logger that writes every second in scope?** Two weeks of it (37 MB), with eight hours a day at 14.4 V, freeze the page for 12 s at each Apply, or 42 s with "Held for" at 120. At 240, a reload took 52 s. The same log at 14.0 V takes 2 s to apply, and a year of readings a minute apart takes 1 s.
