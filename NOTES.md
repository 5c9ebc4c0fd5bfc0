# Notes

## Open questions about the spec
- **What do the two servers send?** The spec names no format, so this program defines one, which README.md gives. A real server will need to serve it, or have an adapter in front.
- **Which source wins a contradiction?** The spec only says to show both. Neither wins: the application is planned once for each source, so the customer can take both sets of prints.
- **May a crop be given when one server is down and nothing of it is saved?** No. Half of the rules can't show that a print will be accepted.

## Rules that must always hold
1. Every crop is in whole pixels and lies inside my photograph.
2. A crop meets every requirement of every application that it's given for, after rounding.
3. My face is never stretched: a crop has exactly the shape of its print.
4. I'm not asked to sit again if this photograph would do, and none of my applications is left out of the answer.
5. When the two sources contradict each other, I see what both say.
6. Saved rules that couldn't be rechecked never pass for current ones: they carry their date.
