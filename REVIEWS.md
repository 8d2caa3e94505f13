# Reviews

## 2027-01-09, of f28dda0
I found three small bugs. I found no wrong group, total, comparison or report, no lost answer, and no way into someone else's class.

**Tried,** in scenes, and on the built server with scripts and Chromium:
- Students and strangers calling the teacher's routes, odd and longest names, a close racing a take-back and two presses of Ask again, and killing the server while students answer.
- Slow and dropped connections, double presses, a dialog left open while the lesson moves on, and leaving a screen before its reply comes.
- Editing a draft through a reload, while a misunderstanding is renamed, and while it's asked.
- 151 students with 200 questions, and 500 with 100, with a script polling for each student's page. No step took half a second.
- 40 reports at once on 1,000 of the largest closed questions, which kept another class waiting for 64 ms.

### Bugs, worst first
1. **A second Delete or Copy is dropped without a word while the first is still on its way.**
   - Input: a class has the drafts One and Two, and the teacher's connection takes 3 seconds, or is down for a few. She deletes One and confirms. A second later she deletes Two and confirms.
   - Right: both are deleted, or she's told that the second wasn't. She confirmed both.
   - Seen: One is deleted, Two stays, and there's no message. With **Copy as a new draft** on each, only One is copied, and the page says "A copy has been added to Up next." A question that she thinks she has deleted is then still in line for the projector's **Ask the next question**.
2. **Back shows a student the answer to an open repeat.**
   - Input: questions 1 and 2 have closed. A student opens question 1 from their list, and follows "← Back to the class". The teacher asks question 1 again, and the repeat appears on the student's page. They turn off their network, and press the browser's Back.
   - Right: no answer and no totals. README.md says that while a repeat is open "students can't look up the earlier answer", and SPEC.md that they see neither until the second round closes.
   - Seen: "The answer is B.", with the explanation and the totals. It's still there after a minute offline. Online it shows until the server replies, which was 0.6 and 3 seconds on connections that slow. The server sends nothing that it shouldn't, and it takes a tab that had shown those results before.
3. **A comparison's names are out of order if one begins with a small or an accented letter.**
   - Input: Zoe, ann, Émile and Bo end right, and begin the repeat wrong.
   - Right: ann, Bo, Émile, Zoe, as under **Students**. NOTES.md says that a comparison lists its students by name.
   - Seen: Bo, Zoe, ann, Émile. "Waiting for" has that order too, and **Tables** puts Émile after Zoe.

### For the owner to decide
I tried each of these. None breaks a written rule of NOTES.md, but each could hurt someone.
- **A repeat that's taken back and asked later has its answer on show.** The teacher takes a repeat back, say to mend a typo, and asks the draft. Students then read "1. Which lands first? … The answer is B." right under the open question. So do those who are asked a copy of a closed question. If the earlier question was the last one asked, taking its repeat back also puts its answer on the projector. Should every open question hide the results of those that are worded as it is?
- **A student's own earlier answers hint at a repeat's.** Question 1's page still says "You moved from A to B." Those whom the comparison counts all ended right, so they can copy that, and it then looks as if it stuck.
- **A misunderstanding's name can split or merge unnoticed.** With two spaces in the middle of one, "Force needed" is two misunderstandings, and three students who ended on both aren't reported as persisting. "v is constant" is saved as "V is constant" if the class has that, and the two are reported as one that persists.
- **Students can look alike, or nameless.** "Sam", "Sam" with a zero-width space and "Sam" with a Cyrillic "a" all join with no number. A name that's just a text direction mark is accepted, for a student or a table.
- **A large class's groups don't fit on the projector.** With 60 students and a five-line question at 1280 by 800, groups 13 to 20 are below the edge.
- **A question loses its indentation.** Its line breaks are shown, but the spaces that begin a line aren't, on a student's page or the projector. That changes what a question about Python code means.

## 2027-01-09, of 824a84c
A second look at the same code, where the review above didn't look. I found two more small bugs. I found no wrong total or report, no lost answer, and no way into someone else's class.

**Tried,** on the built server with scripts and Chromium, and in scenes:
- The editor: removing and adding options, one draft on two devices, two new questions in two tabs, and saving offline. Reordering drafts on a slow connection.
- Changing an answer and changing it back through lost, late and repeated requests. The last press counted in all 26 tries.
- Typing while a message is being sent, double clicks and a held Enter on the projector, and a student's open page as they're removed and let back in.
- Accounts: an invited or taken address, a reset link used twice, a password changed during a lesson, a shared computer, and 100 sign-ins at once from one address.
- The data folder: a second server, a link, an older copy put back under an open page, and a log that's cut short, changed or missing. The server refused each damaged log, or warned of what it dropped.
- The teacher's real pages with 300 students, 100 tables and 1,000 questions. The slowest took 1.4 seconds to draw.
- Markup, control characters and right-to-left text, phones 320 and 360 wide, and grouping the same answers 60 times over.

### Bugs, worst first
1. **Partners aren't drawn at random among those who chose differently.**
   - Input: Ann, Bo, Cy and Di sit at one table, and answer A, B, C and D. The teacher closes at tables. Do that 60 times.
   - Right: each of the three pairings comes up, since all mix equally well. NOTES.md says "Partners are drawn at random each time."
   - Seen: Ann with Cy and Bo with Di, all 60 times. In a whole room of 30, with 15 on A and five each on B, C and D, all 600 groups were A, B, D or A, A, C. So nobody who chose C ever met anyone who chose B or D. Each grouping still mixed as well as any could.
2. **One student's name can turn their classmates' names backward.**
   - Input: a student signs up as "Eve" followed by U+202E, the invisible right-to-left override. Ann Lee and Bo Chan sign up after her, and the three are grouped.
   - Right: "Talk it over with Eve and Bo Chan" on Ann's page, and "Eve, Ann Lee, Bo Chan" on the projector, or else the name is refused. A student is told who their partners are, and only the teacher changes how another student is named.
   - Seen: "Talk it over with EvenahC oB dna", and "EvenahC oB ,eeL nnA ," on the projector.

### For the owner to decide
I tried each of these. None breaks a written rule.
- **Ask gives no warning of an edit that wasn't saved.** The teacher rewords a draft, marks another option correct, and leaves by the **Questions** link. Nothing in the list mentions the edit, and **Ask** opens the old wording with the old answer. She's shown what she typed only if she goes back to the editor's address.
- **A removed student keeps a misunderstanding at "Persists" for good.** Ann ends on it twice, and is removed. Nobody holds it in the next three questions, but it still leads the report: "0 of 2 held it. 1 student keeps ending on it: Ann". Nothing there says that she has left.
- **Copying a class copies its repeats too.** A question that was asked again once arrives as two identical drafts, with no label. Asking the second then has the first's answer on show, as the review above says of copies.
- **An unsaved question can be read on a shared computer.** After the teacher signs out and a student signs in, the page doesn't show what she typed, but it's in the browser's local storage as plain text. Should signing out erase it?
- **Two options can look the same.** "a b" with one space and with three are accepted as different options, and students and the projector are shown "a b" for both. That spoils a question about what a program prints.
