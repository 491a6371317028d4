# Notes

No question about the spec is open.

## Rules that must always hold
1. No material appears or vanishes: solid, dissolved and withdrawn add up to the dose.
2. A release curve never falls, and nothing dissolves into liquid that's already saturated.
3. A blend's shares are whole percentages that total one hundred.
4. A blend passes if, and only if, it's inside the band at every sampling time. Limits, costs and f2 never change its curve or that verdict.
5. A sweep judges every allowed blend, counts or lists it at most once, and never counts or lists another. A blend is allowed if it keeps the study's `max_settings`, and each share is 0 or from its `min_share` to its `max_share`. A sweep is refused as too large exactly when more than 2^56 blends are allowed at its step, whichever limits and options it has.
6. Every sweep passes and lists the same blends as `--plain`, and prints the same figures for them. `--plain` simulates every allowed blend by the plain version alone, and never depends on a screen or a sketch. Other sweeps may rest on tested limits only so long as `--plain` stays.
7. Blends are ranked by gap, then by the sum of squared distances from the reference, then in dictionary order, and never by f2. Without `--tradeoff`, no allowed, passing blend that a report leaves out, or lists lower, ranks above a listed one.
8. Of the allowed blends that pass, `--tradeoff` lists one exactly when no other both costs the same or less and ranks above it. It lists them cheapest first.
9. No two columns of the CSV, or of the ranked list, have the same heading. A study whose names would repeat one is refused, even if no blend would be listed. f2 is a column only in `sweep --f2`, so every other command accepts a setting of that name, including `curve --f2`.

## Other rules
- The powder is wet and dispersed at minute 0.
- A curve is read just before each sample is withdrawn. A sample takes only liquid, as it would through a filter.
- A band includes its edges. A blend is judged to a billionth of the dose, and not as it's printed, so 30.999 prints as 31.00 and is below a band that starts at 31.
- Each printed figure is rounded by itself, so a printed ledger may total 99.99 or 100.01.
- Costs are compared before they're rounded, so two rows of `--tradeoff` may print the same cost.
- f2 is worked out from the curve to a billionth of the dose, in `--csv` too. So a spreadsheet that starts from the printed curve may be a tenth off.
- Only `--f2` asks whether a study has an f2, so no other command refuses a study, or takes longer, on that account.
- The CSV is for scripts, and is UTF-8 with no byte-order mark. It ignores `--top`. Without `--tradeoff`, its rows come in dictionary order of their shares.
- Costs alone don't bring the line `Within the limits`. Limits that allow no blend aren't a mistake in the study: the sweep exits with 1.
- `--step` has to divide 100. A sweep that isn't too large is run, however long it takes, and the report gives its size before it starts.
- A sweep that fails one of its own checks doesn't fall back on the plain version. `--csv` may already have printed some rows by then.
- A field that the program doesn't know is refused, so that a misspelling can't silently leave a default in force.
- A setting's `mass_percent` may total from 99 to 101, and is scaled to 100. Its diameters may come in any order.
- Bands and references are from 0 to 100, with at most two decimal places. A reference has to be inside its band.
- Other quantities, including sampling times, are from 1e-9 to 1e9 in their units, which keeps the arithmetic in range. So there's no sample at minute 0. Only `sample_ml` may be smaller, and the samples have to leave some liquid in the vessel.
- A limit is written as digits alone, so `2.0` is refused. A limit or a cost that's `null` is refused too, and not taken as missing. A cost is read as a band's edge is, so `12.500` and `"12.5"` are both 12.50.
- Names are matched as the ranked list shows them, which is without direction marks and with `�` for any control character. So two names that differ only by a tab for a line break match. Only the ordinary space is ignored at a name's ends, and not a tab or a no-break space. A refusal gives the name as written, though most control characters are escaped.
