# Reviews

## 2027-01-09, of f28dda0
I found three small bugs. I found no wrong group, total, comparison or report, no lost answer, and no way into someone else's class.

**Tried,** in scenes, and on the built server with scripts and Chromium:
- Students and strangers calling the teacher's routes, odd and longest names, a close racing a take-back and two presses of Ask again, and killing the server while students answer.
- Slow and dropped connections, double presses, a dialog left open while the lesson moves on, and leaving a screen before its reply comes.
- Editing a draft through a reload, while a misunderstanding is renamed, and while it's asked.
- 151 students with 200 questions, and 500 with 100, with a script polling for each student's page. No step took half a second.
- 40 reports at once on 1,000 of the largest closed questions, which kept another class waiting for 64 ms.

### Bugs, worst first
1. **A second Delete or Copy is dropped without a word while the first is still on its way.**
   - Input: a class has the drafts One and Two, and the teacher's connection takes 3 seconds, or is down for a few. She deletes One and confirms. A second later she deletes Two and confirms.
   - Right: both are deleted, or she's told that the second wasn't. She confirmed both.
   - Seen: One is deleted, Two stays, and there's no message. With **Copy as a new draft** on each, only One is copied, and the page says "A copy has been added to Up next." A question that she thinks she has deleted is then still in line for the projector's **Ask the next question**.
2. **Back shows a student the answer to an open repeat.**
   - Input: questions 1 and 2 have closed. A student opens question 1 from their list, and follows "← Back to the class". The teacher asks question 1 again, and the repeat appears on the student's page. They turn off their network, and press the browser's Back.
   - Right: no answer and no totals. README.md says that while a repeat is open "students can't look up the earlier answer", and SPEC.md that they see neither until the second round closes.
   - Seen: "The answer is B.", with the explanation and the totals. It's still there after a minute offline. Online it shows until the server replies, which was 0.6 and 3 seconds on connections that slow. The server sends nothing that it shouldn't, and it takes a tab that had shown those results before.
3. **A comparison's names are out of order if one begins with a small or an accented letter.**
   - Input: Zoe, ann, Émile and Bo end right, and begin the repeat wrong.
   - Right: ann, Bo, Émile, Zoe, as under **Students**. NOTES.md says that a comparison lists its students by name.
   - Seen: Bo, Zoe, ann, Émile. "Waiting for" has that order too, and **Tables** puts Émile after Zoe.

### For the owner to decide
I tried each of these. None breaks a written rule of NOTES.md, but each could hurt someone.
- **A repeat that's taken back and asked later has its answer on show.** The teacher takes a repeat back, say to mend a typo, and asks the draft. Students then read "1. Which lands first? … The answer is B." right under the open question. So do those who are asked a copy of a closed question. If the earlier question was the last one asked, taking its repeat back also puts its answer on the projector. Should every open question hide the results of those that are worded as it is?
- **A student's own earlier answers hint at a repeat's.** Question 1's page still says "You moved from A to B." Those whom the comparison counts all ended right, so they can copy that, and it then looks as if it stuck.
- **A misunderstanding's name can split or merge unnoticed.** With two spaces in the middle of one, "Force needed" is two misunderstandings, and three students who ended on both aren't reported as persisting. "v is constant" is saved as "V is constant" if the class has that, and the two are reported as one that persists.
- **Students can look alike, or nameless.** "Sam", "Sam" with a zero-width space and "Sam" with a Cyrillic "a" all join with no number. A name that's just a text direction mark is accepted, for a student or a table.
- **A large class's groups don't fit on the projector.** With 60 students and a five-line question at 1280 by 800, groups 13 to 20 are below the edge.
- **A question loses its indentation.** Its line breaks are shown, but the spaces that begin a line aren't, on a student's page or the projector. That changes what a question about Python code means.
