# Notes

## Open questions
- Should case tell names apart? The spec is silent. Here it doesn't, so a table that says `I` looks like `l` also makes `mail` clash with `mall`. Refusing too much seemed safer than letting `ADMIN` or `BiII` in.
- Should one accent tell names apart? Here it does (`José` and `Jose` can both join), unless the table pairs them.
- Should spaces, or the joiners that Persian, Indic scripts and emoji use, be allowed? Here they're refused as invisible.
- Does "requested next" mean straight after the refusal, or after the batch? An alternative is free at both points.

## Rules that must always hold
1. No two accepted names share a comparison form, even in one batch, and none shares one with an existing name or a reserved word.
2. Swapping part of a member's name for something that the table says looks the same never gets a newcomer in.
3. No accepted name hides an invisible character or a stack of accents.
4. Canonically equivalent spellings get the same verdict.
5. Every suggested alternative would be accepted if it were requested next.
6. Nobody is refused without a reason: a clean name that's like no other is accepted.
