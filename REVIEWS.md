# Reviews

## 2027-01-08, at 9b408c4
**No bug found.**

### What was tried
- **The fast sweep against `--plain`:** about 1,600 random studies as a report, `--csv` and `--tradeoff`, with 1 to 26 settings, identical settings, bands of no width, saturated vessels, limits, tied costs, and quantities from 1e-9 to 1e9. Another 16,000 had narrow bands, and a quarter of those were compared. None differed, and none failed a check.
- **The curves against a separate solver of the law:** about 65,000 studies, with up to 5,000 samples, heavy overdoses and nearly emptied vessels. The worst was 0.03% of the dose off. On examples/study.json, it passes the same 597 blends.
- **Limits, costs, `--tradeoff` and f2,** worked out separately from the printed curves and ranks, on about 6,000 studies. All agreed.
- **Input and output:** odd names, a study that's cut short, doubled, linked or in UTF-16, repeated and unknown fields, the edges of each option, a full disk, and the CSV piped back in.
- **Size:** 8 settings at 1%, 14 with limits, 300 at 50%, 86,400 sampling times, and `--top 100000`.

### For the owner to decide
Each of these looks deliberate, but could hurt a user.
1. **An f2 just under 50 prints as `50.0`, which reads as similar.** With examples/study.json, `curve … 10 19 71 --f2` has an f2 of about 49.95. The ticket asks for the nearest tenth, and nothing says which side of 50 it's on.
2. **The CSV changes a name such as `-200 mesh` or `+100 mesh`.** Its heading is `'-200 mesh`, so that a spreadsheet won't run it as a formula. But NOTES.md says that the CSV is for scripts, and one that looks the column up by name won't find it. Neither NOTES.md nor README.md mentions the `'`.
3. **A small sweep can be refused as too large.** 15 settings with a `max_settings` of 2 allow 10,410 blends at 1%, but get "there are too many blends to count". NOTES.md says so. `--step 2` works, and leaves out the odd shares.
4. **Seven settings can take over a minute, with no sign of progress.** On four cores, the seven-setting study of bench/lab_study.py takes 0.3 s. It takes 88 s with a solubility of 0.05 and open bands at 15, 30 and 60 minutes. It takes 23 s if it just gains a sample at minute 2880 with a band of 85, 93, 100, where the gaps tie. README.md gives both causes, with times for six settings.
5. **Two headings can look the same.** Settings named `é` (U+00E9) and `é` (e, U+0301) are both accepted, as are two that differ by a zero-width space. Their bytes differ, but a reader of the ranked list can't tell them apart.

A blend can also print on a band's edge and fail: `curve examples/study.json 17 48 35` shows 83.00 as above a band that ends at 83.00. The verdict is right, and NOTES.md already has the rule.
