# Notes

## Open questions about the spec
- **What do the two servers send?** The spec names no format, so this program defines one, which README.md gives. A real server will need to serve it, or have an adapter in front.
- **Which source wins a contradiction?** The spec only says to show both. Neither wins: the application is planned once for each source, so the customer can take both sets of prints.
- **May a crop be given when one server is down and nothing of it is saved?** No. Half of the rules can't show that a print will be accepted.
- **Can a 404 be trusted?** It is today. But a mistyped `CENTER_URL`, or a server that has lost its files, answers 404 for everything. The crop then goes by the other source alone, with exit code 0 and only "not listed" to show for it, and the lost files' saved rules are replaced. Each server could be required to publish one fixed file, without which a 404 would count as an outage.
- **Must a crop's shape be exact?** It is today, so that no face is stretched. But 35 x 45 mm written as 1.378 x 1.772 in has only five sizes of crop in a 4000 x 6000 photograph, and a good photograph may get a retake. So may one for a head of exactly 34 mm. And 2 in against 51 mm is a contradiction. The alternative is a tolerance, such as a pixel of the crop that's trimmed from the print.
- **Do sources contradict each other if only an unusual face could meet both?** Not today, since tilting the head can sometimes do it. On a 35 x 45 mm print, a head of 32 to 36 mm with 3 to 5 mm above it, against eyes at least 1 1/8 in high, gets "retake with the head level" however level it is, and no crop. The alternative is to judge by the customer's own face, and plan a side for each source.
- **Should a side of a contradiction keep the other source's background, resolution and margins?** It does today, since they'd probably still apply. So a side can get a retake though its own source alone would accept the photograph.
- **May a saved rule stand in for one that has changed but can't be read?** It does today, with its date and exit code 0. So one new field, such as `glasses`, keeps the old measurements in use for good. The alternatives are to give no answer, or to limit a saved rule's age.
- **Is a cache's copy current?** Requests say `no-cache`, and any 200 counts as checked today, even if its `Age` is 100 days. It could be dated by its age instead.

## Rules that must always hold
1. Every crop is in whole pixels and lies inside my photograph.
2. A crop meets every requirement of every application that it's given for, after rounding.
3. My face is never stretched: a crop has exactly the shape of its print.
4. I'm not asked to sit again if this photograph would do, and none of my applications is left out of the answer.
5. When the two sources contradict each other, I see what both say.
6. Saved rules that couldn't be rechecked never pass for current ones: they carry their date.

## Other rules
- A crop is centered on the eyes to within half a pixel. The width of the head isn't measured, so there are no rules for side margins, and tilt isn't corrected.
- Limits include their ends, and a percentage is never rounded. Of the crops that would do, the one of middle size is given, placed midway between the highest and lowest that it could be.
- A crop's shape is exact, with no tolerance. So 2 in and 51 mm are different sizes, and an odd shape such as 35.1 x 45.2 mm has few crops to choose from.
- A retake says whether the photograph needs more pixels, more room or both. It names each edge that the crop of middle size would cross, though fewer might just do. It blames the pose only if no room or pixels could make this face fit. Then, or if the limits fall between whole pixels, it doesn't go on to look at room and resolution.
- A rule overrides what it inherits one value at a time, so a new `min` keeps the inherited `max`. A list of backgrounds is replaced whole.
- An exception applies from `from` through `until`. It overrides its own rule and that rule's ancestors, but not its heirs. Where two overlap, the one that began last wins, and then the one listed last.
- Sources contradict each other if their sizes differ, they have no background in common, or no face could meet both sets of measurements. Otherwise the stricter limit holds. For this, a face's eyes may be anywhere from its chin to its crown, so limits that only a very odd face could meet lead to a retake.
- Each side of a contradiction also meets as much of the other side as it can, trying the head, eye height, top margin and chin margin in that order, and always has the higher resolution. It sets aside a measurement that my face couldn't meet along with its own, and that's then named in the contradiction. It ignores measurements for another size of print, unless it has no head size of its own. A side that can't be met on the only print that's stated gets no crop.
- An application gets no answer if neither source gives a size, a source can't be met on its own size of print, or its inheritance is circular, has a missing rule, or is more than 100 rules long. A source that gives no size and can't be met is shown as a contradiction, and the other's side is still planned.
- A 404 or a 410 means that a source has no rules for the application, and that answer is saved like any other. Any other failure falls back on the saved rule, however old, after at most two tries of 5 s.
- A rule with an unknown field can't be read, since the field may be a requirement. Nor can a length over a meter or that isn't a whole number of nanometers, such as 1/3 in, or a percentage with more than two decimals.
- Saved rules belong to a server's URL. If they can't be written, the run warns and goes on.
- Colors are compared by name, ignoring case, spaces, hyphens, underscores and the spelling of grey.
- The plan has the fewest sets of prints, then merges those into the fewest crops, and has the fewest backgrounds for retakes. With more than ten to group, the search may stop at a grouping that's valid but not the smallest.
- A photograph may be up to 1,000,000 pixels on a side, and `min_dpi` up to 100,000.
