# Notes

## Open questions about the spec
- **What does the registry look like?** SPEC.md doesn't say. The keeper takes a folder of five CSV
  files, which README.md describes.
- **How is a changed identifier told from a recycled one?** Backups alone can't show it, so the
  registry has to say when each identifier was issued, and list a volunteer's former ones. The same
  identifier with another time of issue is taken for somebody else, so that time must never be
  corrected in place: list the wrong one as a former identifier.
- **Is a restored folder "managed"?** Taken as no. It belongs to whoever asked for it, and a later
  withdrawal doesn't reach into it, or into the live registry.
- **May the keeper remember who withdrew?** Taken as yes: it keeps their identifiers and when those
  were issued, and nothing else. It couldn't keep them out of later backups otherwise.

## Rules that must always hold
1. Once my withdrawal is acknowledged, no restore brings my records back, under any identifier that
   I've had, even if the job was cut short or the registry is backed up again with me still in it.
2. When somebody else withdraws, I keep all my answers, even if I have their old identifier.
3. I get a final receipt only when no backup or temporary file of the keeper's holds my rows.
4. Every restored total is right for the rows beside it, and no family record points at somebody
   who has gone.
5. A crash, a full disk or two commands at once never cost us a backup or an acknowledged notice.
