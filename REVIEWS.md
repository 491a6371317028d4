# Reviews

## 2027-01-08, at 9b408c4
**No bug found.**

### What was tried
- **The fast sweep against `--plain`:** about 1,600 random studies as a report, `--csv` and `--tradeoff`, with 1 to 26 settings, identical settings, bands of no width, saturated vessels, limits, tied costs, and quantities from 1e-9 to 1e9. Another 16,000 had narrow bands, and a quarter of those were compared. None differed, and none failed a check.
- **The curves against a separate solver of the law:** about 65,000 studies, with up to 5,000 samples, heavy overdoses and nearly emptied vessels. The worst was 0.03% of the dose off. On examples/study.json, it passes the same 597 blends.
- **Limits, costs, `--tradeoff` and f2,** worked out separately from the printed curves and ranks, on about 6,000 studies. All agreed.
- **Input and output:** odd names, a study that's cut short, doubled, linked or in UTF-16, repeated and unknown fields, the edges of each option, a full disk, and the CSV piped back in.
- **Size:** 8 settings at 1%, 14 with limits, 300 at 50%, 86,400 sampling times, and `--top 100000`.

### For the owner to decide
Each of these looks deliberate, but could hurt a user.
1. **An f2 just under 50 prints as `50.0`, which reads as similar.** With examples/study.json, `curve … 10 19 71 --f2` has an f2 of about 49.95. The ticket asks for the nearest tenth, and nothing says which side of 50 it's on.
2. **The CSV changes a name such as `-200 mesh` or `+100 mesh`.** Its heading is `'-200 mesh`, so that a spreadsheet won't run it as a formula. But NOTES.md says that the CSV is for scripts, and one that looks the column up by name won't find it. Neither NOTES.md nor README.md mentions the `'`.
3. **A small sweep can be refused as too large.** 15 settings with a `max_settings` of 2 allow 10,410 blends at 1%, but get "there are too many blends to count". NOTES.md says so. `--step 2` works, and leaves out the odd shares.
4. **Seven settings can take over a minute, with no sign of progress.** On four cores, the seven-setting study of bench/lab_study.py takes 0.3 s. It takes 88 s with a solubility of 0.05 and open bands at 15, 30 and 60 minutes. It takes 23 s if it just gains a sample at minute 2880 with a band of 85, 93, 100, where the gaps tie. README.md gives both causes, with times for six settings.
5. **Two headings can look the same.** Settings named `é` (U+00E9) and `é` (e, U+0301) are both accepted, as are two that differ by a zero-width space. Their bytes differ, but a reader of the ranked list can't tell them apart.

A blend can also print on a band's edge and fail: `curve examples/study.json 17 48 35` shows 83.00 as above a band that ends at 83.00. The verdict is right, and NOTES.md already has the rule.

## 2027-01-08, a second review, at 9f2f115
**One bug, of speed alone. No wrong answer was found.** Times are on four cores with AVX-512.

### Bug: with many settings and a probe's long timetable, a sweep takes minutes where seconds would do
It takes an uncommon study: about 20 to 24 settings with a `max_settings`, and a band at each of many hundreds of readings.

**Input.** 24 of bench/lab_study.py's powders, at most 3 in a blend, and a probe that reads every 5 seconds for two hours. The bands are 5 points either side of an even blend's curve. From the project's top, after `stet build`:

```sh
PYTHONPATH=bench python3 -B - > tmp/probe.json <<'END'
import json, subprocess
from lab_study import lab_study
study = lab_study("tmp/main", 24) | {"sample_ml": 0, "max_settings": 3}
study["timetable"] = [{"minute": i / 12, "low": 0, "reference": 50, "high": 100} for i in range(1, 1441)]
command = ["tmp/main", "curve", "-"] + ["5"] * 4 + ["4"] * 20
ledger = subprocess.check_output(command, input=json.dumps(study), text=True)
for sampling, row in zip(study["timetable"], ledger.splitlines()[1:]):
    r = float(row.split()[4])
    sampling.update(low=round(max(r - 5, 0), 2), reference=r, high=round(min(r + 5, 100), 2))
print(json.dumps(study))
END
time tmp/main sweep tmp/probe.json --step 4
```

**The right answer** is the same report in a few seconds, and at least no later than `--plain`'s. Only 565,272 blends are allowed. Add a 25th setting with a `max_share` of 0, which allows just the same blends, and the program counts the same 29,524 passes in 1.3 s. README.md says that a sweep "spends no time" on blends outside the limits, and none of the slow cases that it names applies here.

**What the program did.** It gave the right report after 79 s (75 s on a second run), five times as long as `--plain`. The first row below is that study, and the others are built the same way, over the same two hours.

| Settings | `max_settings` | Readings | `--step` | The sweep | With `--plain` | With an unused 25th setting |
|-:|-:|-:|-:|-:|-:|-:|
| 24 | 3 | 1,440 | 4 | **79 s** | 15 s | 1.3 s |
| 24 | 4 | 720 | 5 | **162 s** | | 18 s |
| 20 | 3 | 1,440 | 2 | **118 s** | 34 s | |
| 14 | 3 | 1,440 | 1 | 34 s | 42 s | |
| 24 | 4 | 120 | 5 | 6.7 s | | 5.6 s |

### What was tried
These are places where the first review didn't look.
- **Other machines:** 49 random sweeps without AVX-512 (under valgrind), and on one or three cores. The output was the same, byte for byte.
- **Grids too large for `--plain`:** 71 studies of 6 or 7 settings at 1%. Shuffling the settings kept the count and the listed gaps, and the counts added up when limits split the grid.
- **Huge grids cut down by tight limits:** 107 studies of 6 to 25 settings, with narrow or single allowed shares, as a report, `--csv` and `--tradeoff`. All matched `--plain`.
- **Exact ties:** 720 studies in round numbers, with curves that level off on a band's edge or halfway between two hundredths, doses that just saturate, and equal costs. All matched `--plain`.
- **A search for the least accurate curve:** about 89,000 studies, each search climbing toward a larger error against a separate solver. The worst was 0.037% of the dose off, with one vesselful replaced. Timetables of up to 86,400 samples were within 0.013%.
- **Names and numbers:** pairs that the CSV's `'` might have made alike, such as `-200 mesh` and `'-200 mesh`, stay different. A byte-order mark, CR LF, `-0`, huge exponents, deep nesting and wrong types are read rightly or refused.
- **Streams:** a slow, non-blocking or closed input or output, a limit on file size, a pause in mid-export, and eight exports at once.
- **Speed:** 148 studies of six settings, up to 30 settings with limits, 200,000 diameters in a setting, and `--csv --f2` with 60 sampling times.

### For the owner to decide
1. **A very long ranked list takes a lot of memory.** On bench/lab_study.py's five-setting study, `--top 1000000` lists 924,376 blends in 6 s and takes 1.8 GB, for 103 MB of text. `--csv` takes about 5 MB, but isn't ranked. README.md doesn't mention it.
2. **A setting that no blend may use can still change which blends pass.** Add one of 2 µm grains with a `max_share` of 0 to that study, and 53 blends change sides. README.md warns that adding a setting can do so near a band's edge, but a lab may not expect it of one that it has ruled out.
