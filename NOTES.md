# Notes

## Open questions about the spec
- May a setting have a `min_share` beside a `max_share` of 0? The ticket on limits said that `min_share` can't exceed `max_share`, but a later ticket's case expects an answer for a setting with 20 and 0. So for now a `max_share` of 0 rules a setting out, whatever its `min_share` is. Any other `min_share` above its `max_share` is refused.

## Rules that must always hold
1. No material appears or vanishes: solid, dissolved and withdrawn add up to the dose.
2. A blend's shares are whole percentages that total one hundred.
3. A blend passes if, and only if, it's inside the band at every sampling time.
4. The fast sweep passes the same blends as the plain version, and prints the same figures for them.
5. A sweep judges every allowed blend, counts or lists it at most once, and never counts or lists another. A blend is allowed if it keeps the study's `max_settings`, and each share is 0 or from its `min_share` to its `max_share`.
6. A release curve never falls, and nothing dissolves into liquid that's already saturated.
7. `--plain` simulates every allowed blend by the plain version alone, and never depends on a screen or a sketch. Other sweeps may rest on tested limits only so long as `--plain` stays.
8. Without `--tradeoff`, no allowed, passing blend that a report leaves out, or lists lower, comes before a listed one, with or without `--plain`. The order is by gap, then by the sum of squared distances from the reference, then dictionary order.
9. No two columns of the CSV, or of the ranked list, have the same heading.
10. Of the allowed blends that pass, `--tradeoff` lists one exactly when no other both costs the same or less and comes before it in the order of rule 8. It lists them cheapest first, and the same ones with `--plain`.
11. Limits and costs never change a blend's curve, or whether it's inside the bands.
12. f2 never decides which blends pass, or their order.
13. Without `--f2`, no study's answer or speed depends on f2. So a study that has no f2, or has a setting of that name, is refused only with `--f2`.
14. `sweep --f2` refuses a study with a setting whose name matches `f2`, even if it would list no blend. Every other command accepts that study, including `curve --f2`.
15. A sweep is refused as too large exactly when more than 2^56 blends are allowed at its step, whichever limits and options it has.

## Other rules
- The powder is wet and dispersed at minute 0.
- Only the bands decide what passes. The reference has to be inside its band, and ranks the blends that pass.
- A curve has to be within 0.05% of the dose of the law's. A blend near a band's edge isn't marked.
- A band includes its edges. A blend is judged to a billionth of the dose, and not as it's printed, so 30.999 prints as 31.00 and is below a band that starts at 31.
- Each printed figure is rounded by itself, so a printed ledger may total 99.99 or 100.01.
- A curve is read just before each sample is withdrawn. A sample takes only liquid, as it would through a filter.
- Without `--tradeoff`, the rows of `--csv` come in dictionary order of their shares. `--csv` ignores `--top`.
- The CSV is for scripts, and is UTF-8 with no byte-order mark.
- A setting's `mass_percent` may total from 99 to 101, and is scaled to 100. Its diameters may come in any order.
- Names are matched as the ranked list shows them, which is without direction marks and with `�` for any control character. So two names that differ only by a tab for a line break match. Only the ordinary space is ignored at a name's ends, and not a tab or a no-break space. A refusal gives the name as written, though most control characters are escaped.
- Bands and references are from 0 to 100, with at most two decimal places.
- Other quantities, including sampling times, are from 1e-9 to 1e9 in their units, which keeps the arithmetic in range. So there's no sample at minute 0. Only `sample_ml` may be smaller, and the samples have to leave some liquid in the vessel.
- A limit is written as digits alone, so `2.0` is refused. A limit or a cost that's `null` is refused too, and not taken as missing. A cost is read as a band's edge is, so `12.500` and `"12.5"` are both 12.50.
- Costs alone don't bring the line `Within the limits`. Limits that allow no blend aren't a mistake in the study: the sweep exits with 1.
- Costs are compared before they're rounded, so two rows of `--tradeoff` may print the same cost.
- f2 is worked out from the curve to a billionth of the dose, in `--csv` too. So a spreadsheet that starts from the printed curve may be a tenth off.
- Only the `reference` decides which sampling times count for f2, so they're the same for every blend. The gap and the ranking still cover all the times.
- A field that the program doesn't know is refused, so that a misspelling can't silently leave a default in force.
- A sweep that fails one of its own checks stops, and doesn't fall back on the plain version. `--csv` may already have printed some rows by then.
- `--step` has to divide 100. A sweep that isn't too large is run, however long it takes, and the report gives its size before it starts.
