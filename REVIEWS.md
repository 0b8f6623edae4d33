# Reviews

## 9 January 2027, of 51f37f6

All of this was seen in the built page, in Chromium. *Float*, *Full* and *Evening* are as in TICKET.md: readings ten minutes apart, from 09:00 on 5 January 2026.

### What was tried

- The ticket's first case, the edges of the 30 minutes, odd times and settings, and a phone's width.
- 70 random logs with gaps, spikes, dips and her times, against a model written apart from the program. The full and empty points, the uncertain readings and the capacities all agreed. Each recommended capacity prevented all that could be judged, and one Ah less didn't. No proved rule was seen to fail.
- About 20 kinds of header, a log pasted twice, one log after another, one reading alone, dates from 1970 to 2099, the autumn hour, and a file of 37 MB.
- Two tabs, a frozen tab, going away and back, reloading, adding and replacing.

### Bugs, worst first

**1. Apply, in a Battery dialog that was open already, erases the times and settings saved from another tab.**

- *Input:* Paste Float, Evening in tab A. Open the page in tab B, and open Battery there. In A, enter `2026-01-05 09:50` and Apply, which gives 81 Ah. In B, change only the label to 100, and Apply.
- *Right:* Her time stays, or she's asked. She didn't touch that field, and the ticket says that the times are kept.
- *Seen:* The field is empty in A after a reload, and the capacity is "Unknown" again. Neither tab says anything, and the times can't be got back.
- *The sample's settings can overwrite hers too.* With the time and a label of 100 saved, choose Sample year in B, open Battery and set "Held for" to 40. In A, enter 20 under What if. Apply in B. README.md says that settings made on the sample last only while it's open. But her own are now the sample's, for good: 400 Ah, 40 minutes and no times.

**2. A line about the logger is taken for the header, and the real header is thrown out.**

- *Input:* These two lines, and then Full, Evening in the last two columns, with 18 V and the charging current, or 0, in the panels' columns.

  ```
  Cabin logger,12 V,500 A shunt,,
  time,PV voltage,PV current,Battery voltage,Battery current
  ```
- *Right:* 81 Ah, and 1.02 kWh out. README.md says that the panels' columns are passed over, and that a doubtful choice gets a warning.
- *Seen:* The panels' columns are read, so there's no capacity, 0 Wh out, and "At least 11 h 10 min" in the dark for a blackout of an hour. The preview says "from “12 V” and “500 A shunt”" and calls line 2 unreadable, but gives no warning about the columns.
- With `Cabin logger, 12 V, 500 A shunt` above the page's own header, `time,volts,amps,gauge`, it says "No readings were found".

**3. "State of health" is taken for the gauge.**

- *Input:* Full, Evening under `Time,Voltage,Current,State of health,State of charge`, with 98 and 45 in the last two columns.
- *Right:* "The lights failed once, with the gauge reading 45%."
- *Seen:* "…with the gauge reading 98%." The preview doesn't name the gauge's column or its value, so nothing shows the mistake. A column `Min SOC` or `SOC limit` is preferred to `State of charge` too.

**4. A charger's current is taken for the battery's, with no warning.**

- *Input:* Full, Evening under `Time,Voltage,Current,Battery charger current`, where the last column has the charging current, or 0.
- *Right:* 81 Ah and 1.02 kWh out, from `Current`, or else the warning that README.md promises for a doubtful choice.
- *Seen:* No capacity, and 0 Wh out. The preview names the charger's column, but doesn't warn. Nor does it for `Time,Battery voltage,Battery charging current,Load current`, though it does if "charging" is spelled "charge".

**5. "Add to mine" changes voltages that she set herself.**

- *Input:* Paste Float, Evening, and set the full voltage to 14.4 and the empty one to 11.8. Add 100 readings at 25.2 V, −3 A from 09:00 on 6 January, as from a second bank.
- *Right:* They stay. README.md says that they're fitted again "unless she has changed them from what fitted".
- *Seen:* They're saved as 28.8 and 23.6 without a word, and the first day is now dark for "At least 11 h 10 min".

### For the owner to decide

These look deliberate, or could fairly be wanted, but each could hurt her.

- **Should "Add to mine" say when it overwrites readings?** Adding 74 other readings with the times of Full, Evening replaced them all for good, blackout included, with no question or count. A slip can do that, since `1/5/2026` is read as 1 May unless she ticks "Month comes first" for each paste.
- **Should a click outside Battery close it?** It drops all the times that she has typed. The paste dialog stays open for that reason.
- **Should her word outrank a spike?** README.md asks this too. With Float's last reading at 14.4 V, 09:50 isn't used, for a reason that the ticket doesn't give. But a lone high reading that ends the log is made full.
- **Should an unlikely capacity be marked?** Each of these is shown like any other estimate:
  - A wrong time, 17:30, in Float, Evening gives 5.0 Ah.
  - Five readings at 14.4 V and 0 A straight after a blackout count as full, though nothing has gone in, as when a cold lithium battery refuses charge. The next blackout gave 5.4 Ah.
  - A kettle of one reading, followed by 12.3 V and −0.2 A, is called a blackout, and gave 28 Ah.
  - A run of three weeks, with a sensor that reads 0.06 A high, gives 272 Ah for 302.
  - A hole of 80 minutes, where a logger goes from every minute to every hour, isn't a gap. The run across it gives a capacity, and its charge isn't uncertain.
- **Is the count of blackouts good enough?** One that's followed at once by charging is missed, and the page says "These readings show no blackout". One with a single reading missing in the middle, while the voltage is still low, is "The lights failed twice".
- **Should a change of units be refused?** A row of units under the header (`,V,mA`), or a second log with its own header in mA, is reported as one unreadable line. Its currents up to 2,000 mA are then read as amps, which gave 102 kWh out for 102 Wh.
- **Is a logger that writes every second in scope?** Two weeks of it (37 MB), with eight hours a day at 14.4 V, freeze the page for 12 s at each Apply, or 42 s with "Held for" at 120. At 240, a reload took 52 s. The same log at 14.0 V takes 2 s to apply, and a year of readings a minute apart takes 1 s.

## 9 January 2027, a second review, of 866d4a8

The code is the same, so this looks where the review above didn't, and doesn't repeat its findings. All of it was seen in the built page, in Chromium. *Full* and *Evening* are as above.

### What was tried

- The stories and their causes, a cabin that's left empty, and sensors that are a little off or drop out.
- Downloading a log and getting it back, the same readings in two forms, files cut short at either end, and both clock changes with her own gap limit.
- About 35 forms of time column, cell and file.
- These showed nothing wrong:
  - 1,500 random clicks, drags and keys on five logs, one at a phone's width, gave no error.
  - The sample's download opens to the same page and the same download.
  - The page reads the same in three of the browser's time zones.
  - The tables page and sort, a refused save is reported, and unreadable settings are refused.
  - A year of readings a minute apart, with 730 blackouts, opens in 4 s.

### Bugs, worst first

**1. A log that's restored from its download loses its clock, and the next part overwrites an hour of it.**

- *Input:* Full, Evening in two parts, across the autumn change. The first 30 readings run from `2026-10-24 22:00+02:00`, and the other 44 from `2026-10-25 02:00+01:00`. Paste the first, download it, and "Replace mine" with the download. Then add the second.
- *Right:* 74 readings and 81 Ah, as it gives without the download. The parts have no instant in common, and the download is the only backup that the page offers.
- *Seen:* 68 readings and 71 Ah, with no gap and no warning. The six are still gone after a reload.

**2. A sensor that reads 0.02 A high hides ten hours in the dark.**

- *Input:* Full; 48 at 12.4 V, −10 A; 1 at 11.7 V, −10 A; 60 at 11.4 V, +0.02 A; 13 at 13.0 V, +10 A; 1 at 12.4 V, −10 A.
- *Right:* One blackout of 10 h, and 82 Ah, as it gives with −0.02 A. "How it's worked out" says that empty is 11.60 V or less, unless it's a dip. README.md leaves out a reading that's charging, but says that charging resumes only above "Draw when cut off", which is 0.4 A, and it expects sensors that read 0.06 A high.
- *Seen:* "These readings show no blackout", and no capacity. At 01:30, after seven hours at 11.4 V, the charge is 80% and isn't uncertain.

**3. With her own gap limit, a clock change gives a wrong capacity, in autumn from a broken record.**

- *Input:* Full, Evening from `2026-10-24 20:00`, with no offsets, on a clock that goes back from 02:00 to 01:00. The second pass is at 12.3 V. Set "Gap after" to 90.
- *Right:* One gap and no capacity. The page leaves out both passes, so 130 real minutes have no reading, which is over her limit. README.md says that this hour is a gap, and SPEC.md that a capacity needs an unbroken record.
- *Seen:* "0 gaps", and 71 Ah for the true 81, with the run not uncertain. In spring, from `2026-03-28 20:00` with 01:00 becoming 02:00, it gives 91 Ah.

**4. "Little sun" is blamed when the battery took little because it was full.**

- *Input:* Nine days of: Full; 42 at 12.4 V, −10 A; 48 at 12.6 V, 0 A; 48 at 13.5 V, +10 A. Then two days away, of: Full; 138 at 13.6 V, +0.2 A. Then Full, Evening. Set the label to 90.
- *Right:* "More went out than came in", or a cause from after the last full point. For 16 of the last 24 hours the battery was at 100%, where no sun could have added anything.
- *Seen:* The blackout is listed as "Little sun", its only cause: "Over the last 24 hours it got 69 Wh a day, against the usual 1.11 kWh." Just above, it says "It was last full 8 h 10 min earlier." That follows README.md's "Causes", but it points her to the panels, and arriving at a full battery is common at a cabin.

**5. The same readings, added again without their seconds, turn the log into gaps.**

- *Input:* Paste Full, Evening stamped `09:00:07`, `09:10:07` and so on. Add the same readings stamped `09:00`, `09:10`, as a spreadsheet shows them.
- *Right:* Still 81 Ah, no gap and 1.02 kWh out. No step has become longer, and nothing is missing.
- *Seen:* 73 gaps, no full point, no capacity, and 12 Wh out. The preview gives no warning, and the page then tells her to check the full voltage. Setting "Gap after" to 15 brings the answers back.

**6. A column with "time" or "day" in its name can make the whole log unreadable.**

- *Input:* Full, Evening, with lines such as `2026-01-05 09:00,14.4,2,240`, under `Date,Voltage,Current,Time to go`.
- *Right:* 74 readings. The times are in the page's own form.
- *Seen:* "No readings were found", and each line's "date and time can't be read". It's the same for `Time,Voltage,Current,Ah per day`, for `Day,Date,Time,Voltage,Current` with a weekday first, and for `Timestamp,Date,Time,Voltage,Current` with a Unix time first.

**7. With no header, one bad first line can make the whole log unreadable.**

- *Input:* Full, Evening with no header, under the line `2026 cabin log`, or `12 V bank`, or `10` as left by a copy that starts in mid-line.
- *Right:* 74 readings and one line left out, as README.md says, and as it gives under `Cabin log`.
- *Seen:* "No readings were found". A good line has "too few cells or too many".

**8. Stepping through the seasons turns into stepping through months.**

- *Input:* On the sample, choose Season, then Later, Later and Earlier.
- *Right:* The spring again, 1 March to 31 May 2026.
- *Seen:* May 2026, and a month at a time from then on.

### For the owner to decide

- **Should a last line that's cut short be left out?** Take Full and 12 at 12.4 V, −10 A under `time,amps,volts,gauge`, and end the file at `2026-01-05 11:50,-10,1`. That's read as 1 V, though a cell is missing, and gives a blackout that never happened and 19 Ah.
- **Should 0 V count as a blackout?** A logger can read that once a lithium battery cuts itself off. Five hours of it are left out as unreadable, and the headline is "These readings show no blackout".
- **Should one stray reading restart "Held for"?** Four hours at 14.4 V and +2 A give no full point if a fridge draws 1 A for one minute in every 25. Four hours that waver between 14.21 and 14.19 V give none either, and the story says that the voltage "spiked 8 times on the way down".
- **Should a day's second full charge have a dot?** With full points at 09:30 and at 18:30, only the morning's is drawn, so the evening's chart shows no "Full point".
- **Should "Forget my readings" forget her times too?** They stay in the browser with her settings, where the page no longer shows them.
- **Should the usual values go by her log?** Once 144 is applied by a slip for 14.4, "Lead-acid" fills in 56.8 and 46.4 V for a 12 V log. "Replace mine" makes 36 and 2.9 V of the same slip.
- **Should more forms be read, or warned of?**
  - Read wrongly: a separate `AM/PM` column is ignored, which puts the afternoon before the morning. A gauge of `0.52` for 52% is shown as 1%. `2026-01-05 09:00, 14,4, 2` is 14 V and 4 A.
  - Refused whole: years of two digits (`5/1/26`), Unix times with a fraction, a comma that ends each line but not the header, quoted cells after a comma and a space, and files in UTF-16 or with CR alone between lines.
