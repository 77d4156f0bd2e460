# Reviews

## 2027-01-08, of 6c2cab8

There are five bugs. All are small, and each needs unusual text or an unusual file. None loses work.

### What was tried

All of it was in the built site, in Chromium.

- The sample's 864 manuals, and 549 finished ones from shuffled and damaged libraries, were read
  back from the page. References, bag totals, the order of parts, callouts and the counts for each
  piece were right in all of them.
- PDFs: A4 and Letter, dark mode, a step of three pages, and with a tooltip or a notice showing.
- Files that were cut short, empty, misspelled, in other encodings, or opened twice. One with 50
  editions in both styles was interrupted by a reload, by typing, and by another tab's issuing.
- Undo, two tabs, Back to a tab that had missed an edit, full storage, damaged saved passages, the
  addresses of revisions, and 35 odd ways to write a number or a reference.
- Large libraries. With 121 topics, a keystroke takes about 60 ms and All builds 2 s. The slowest
  was 101 topics with 80 in one circle, where All builds took 43 s.

Other browsers weren't tried, nor a tab that still runs the page from before there were styles.

### Bugs, worst first

Each starts from the sample, at WB-MS3-CLSP, and edits "Fit the runners", which is step 10.

1. **One code and revision give two different manuals, and a misprint's correction can't be issued.**
   - *Input:* paste a form feed (U+000C, a page break in plain text) in place of the space in "Their
     stops", and issue edition 1. It prints as a box, "Their▯stops". Put the space back, and issue.
   - *Right:* 648 manuals differ, and get revision 2, since "a code and revision always mean the
     same printed manual".
   - *Seen:* "0 manuals differ from edition 1", and issuing is refused. The working manual has the
     space, `&revision=1` has the box, and both say "Revision 1". The other way round, a form feed
     that's pasted after the issue prints its box under "Revision 1".
2. **A change that can't be seen has 648 manuals reprinted.**
   - *Input:* issue the sample, paste a zero-width space (U+200B) at the end of the passage, and issue.
   - *Right:* it's refused, since "*differs* means on paper", and a revision goes up just when the
     manual changes.
   - *Seen:* "648 manuals differ", and edition 2 is issued for good. A byte order mark, a soft hyphen
     that breaks no line, a closing em space, or "é" written as "e" and U+0301 also turns revision 1
     into a proof. In each case the step's text is the same, pixel for pixel.
3. **A digit joins a bracket's number in a finished manual.**
   - *Input:* put "1" and U+200B just before `[3 m4-screw per runner]`.
   - *Right:* a draft, by rule 7, as it is without the U+200B.
   - *Seen:* all 864 builds are finished, and the step reads "with 118 M4 × 10 screws", with 18 in
     the bag. Likewise `[step legs]`, U+200B and "0" reads "step 20", in a manual of 17 steps.
4. **A typed count passes if it follows "×".**
   - *Input:* add "Each end × 4 screws."
   - *Right:* a draft, since README.md says that a number and then "screws" is refused.
   - *Seen:* it's finished. "Each end has 4 screws." is refused.
5. **A file in another encoding is called empty.**
   - *Input:* save a downloaded file as UTF-16, or as Latin-1 with "90°" in a passage, and open it.
   - *Right:* it's opened, or refused for a true reason, so the writer knows that the work is there.
   - *Seen:* "That isn't a file of passages, so nothing has changed (must be JSON, but is empty)."

### For the owner to decide

These break no rule in README.md, which names most of them, but each could hurt someone.

1. **A step that's written again keeps its references, but loses its place.** As README.md suggests,
   delete "Square and tighten", and add "Square" with the same text. It becomes the last step, 17,
   and step 3 says "Leave them finger tight until step 17". So the bench is turned over and loaded
   on loose bolts. All 864 builds are finished, and nothing warns the writer.
2. **The count for each piece can name the wrong part.** In "Fit the casters", change `[16 m6-bolt]`
   to `[8 m6-bolt per brake-caster]`. It prints "16 M6 × 16 bolts E (8 per braked caster)", which
   leaves none for the plain casters. The factory packs 4 for each. All 864 are finished.
3. **A step can take another named part's screws** (rule 8's limit). With `[2 wood-screw]` for the
   shelf, and "above the [shelf] with [6 wood-screw]" for the power strip, WB-MS3-CLSP is finished.
4. **Plain words get past the spec's three rules.** "Add 4 hex bolts, as in step no. 40" is finished
   in all 864 builds. "See [step legs] and 30" is printed too, as is "Push in the drawers" in step 1.
5. **A change to the factory's tables strands the editions.** In a copy of the page with 4 screws for
   each runner, an issued revision 1 became a draft that can't be printed. A fresh browser refused
   the downloaded file whole, working passages and all, "since 648 builds are drafts".
6. **After the site's data is cleared, revision numbers are used again,** with no warning. Issuing
   before opening the last file gave a second "Revision 1" with other words, and that file was then
   refused for good. Two browsers that issue separately are in the same position.
7. **Over plain http, one tab can save over another's edition.** With two yeses scripted for the same
   moment, both tabs said "Issued edition 1" in 3 of 12 tries, and one note was lost. With locks, it
   didn't happen in 4 tries.
8. **The sample can be issued in place of saved passages that can't be read.** The warning about
   those is on screen, but the question doesn't say that the sample is what will be issued.
9. **Two surprises in a passage's field.** Line breaks print as spaces, so a typed list of warnings
   runs together. And once a suggestion has been picked, Ctrl+Z no longer takes back what came
   before, so the writer has to use the Undo button.

## 2027-01-08, of fa628b8

This looked where the review above didn't. The code is the same, so its findings still stand. There
are three more bugs. The first loses work, but only if the browser crashes, and the others are small.

### What was tried

All of it was in the built site, in Chromium. Other browsers still haven't been tried.

- The drawings. Each of the 20,784 callouts in the sample's 864 manuals was checked against what's
  painted under its dot, and again with every step's figure turned over. Only bug 3 turned up.
- The page from before styles (c242695), in a tab beside this one, with both issuing and swapping
  files. It did as README.md says, and revision 1 of WB-LA6-RLSP gave the same PDF from both.
- A browser that's killed, storage that's denied, a server that goes away, issuing in four other
  locales and time zones, and the table and a reprint list of 40 editions.
- The editor: suggestions, dragging topics and text, the keys for Undo, and 1,500 random clicks and
  keys in ten runs. After each run, Undo led back to the sample, Redo led forward again, and the
  downloaded file opened.
- Printing from a phone's width and with the divider at each end, every tab from 320 to 1,024 pixels
  wide, and the fasteners' size in a PDF, which is true.

### Bugs, worst first

Each starts from the sample. The first two edit step 10 of WB-MS3-CLSP, "Fit the runners".

1. **A crash takes back saved edits, even issued ones, and the next edition goes out without them.**
   - *Input:* add "One.", "Two.", "Three.", "Four." and "Wear gloves.", four seconds apart, and issue
     edition 1. Wait 20 seconds, kill the browser, and start it again.
   - *Right:* the passage is as it was issued, as it is after an ordinary quit, since "edits are
     saved in the browser". Failing that, the page says that it has gone back.
   - *Seen:* in three tries of three, with waits of 1 to 20 seconds, the passage ended at "Two.".
     Edition 1 was whole. The only signs were "Proof, not issued" and the Editions tab's differences,
     which any edit brings. After an edit to step 1, edition 2 was issued with no "Wear gloves."
2. **No-break spaces give one revision two printings, and words that they cut in two can't be mended.**
   - *Input:* add " Never load a drawer beyond the weight on its label, and never open several
     together.", with U+00A0 for each space, as text from a web page can have. Issue it. Then write
     it with plain spaces, and issue again.
   - *Right:* 648 manuals get revision 2, since "spacing differs where it prints otherwise".
   - *Seen:* in the print layout at A4's width, one line of revision 1 ends "its label, a" and the
     next begins "nd never". The mended manual breaks between words, but it also says "Revision 1".
     "0 manuals differ from edition 1", and issuing is refused.
3. **In 18 of the sample's manuals, one callout points at another.**
   - *Input:* figure 1 of WB-LS1-R000. It's the same in each 200 cm bench with one drawer,
     retractable casters and no shelf.
   - *Right:* the runners' callout, 10, points at a runner.
   - *Seen:* the cabinet's balloon, 9, covers the end of that runner, and 10's dot is on the balloon.

### For the owner to decide

These break no rule in README.md, but each could hurt someone.

1. **An edition's passages can't be brought back to edit.** Download a file, add a warning, issue it,
   and open that older file. The page says just "Opened 21 topics", though it has an edition that
   the file lacks. After a reload, the warning can be read in the revision, but has to be typed
   again, or copied out of a downloaded file by hand. The same goes for what bug 1 loses.
2. **A typed count for each piece looks just like the proved one, and isn't checked.** In "Fit the
   runners", `[18 m4-screw] (5 per drawer runner)` is finished in WB-MS3-CLSP. And
   `[3 m4-screw per runner] (4 per runner)` is finished in all 864 builds, and prints both counts. A
   writer who had typed the count before the page printed it now gets it twice, with no warning.
3. **A count of parts isn't checked.** "Use 8 [runner]" is finished in all 864 builds, though a bench
   has 2, 6 or 12 runners.
4. **A double click on a passage's × can remove the next one too,** as it does on passage 1 of "Join
   the frames". There's no notice, as there is for a topic, and it takes two Undos to get both back.
