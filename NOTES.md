# Notes

## Open questions
None.

## Rules that always hold
Who may see and do what:
- A **visitor** can only sign in or create an account.
- Anyone with an account can start a class, or join one with its present code. There's no other way to join.
- A class's **teacher** writes its questions, opens and closes their rounds, and sees every answer and every group's messages. Nobody else changes the class, its tables or its questions.
- A **student** sees the questions that have been asked in their class, their own answers, the class's tables and their own seat, and their own group and its messages. They're never shown a draft, or what a named classmate answered.
- **Staff and admins** look after accounts. That gives them no way into a class.

The brief's rules:
1. A question has one correct option, and each wrong option names a misunderstanding.
2. Students see neither the correct answer nor the class totals until the second round closes. So the pools, and how many groups of each size each has, depend only on who answered and where they sat. What each way of grouping would give is sent to neither a student nor the projector.
3. Everyone who answered in the first round lands in exactly one group of two or three, from their own pool, unless they answered alone.
4. Groups mix different answers wherever they can: no other grouping of the same pools would give more students someone to disagree with.
5. Changes of mind count only students who answered both times.

The others:

6. **Rounds.** A question goes from draft to first round to second round to closed, and never skips a step or goes back. Once it has been asked, its wording, its options and its correct answer don't change. A class has at most one question open at a time.
7. **Answers.** Only a student of the class answers, only for themselves, and only while that round is open. An answer that arrives late is refused, and is never counted in the next round.
8. **Hiding.** An open question hides the answer, explanation, misunderstandings and totals of each closed question of its class that has exactly its wording. The wording is the question's own text, so it doesn't matter what its options are, how it was made, or whether the question that it repeats is still there. Students aren't sent those results. Nor does a tab that has shown the open question, or said that an answer is hidden, show them to a student or on the projector, even briefly, whatever the network does.
9. **Pools.** Across the whole room, or in a class that has no tables by then, those who answered are one pool. At tables, it goes by where they sit when the first round closes:
    - Each table at which two or more answered is a pool.
    - All the others, alone at a table or without one, are one more pool: the rest.
    - If the rest is one student, they join the smallest table's pool, the earliest listed on a tie, and their seat doesn't change. If there's no such pool, they answered alone.
10. **Groups.** Groups and their tables' names don't change once they're made, whatever happens to tables or seats. A student is told of all their partners, and nobody else. Only a group's members write to it, in their own names, during the second round.
11. **Seats.** A student sits at one of their class's tables, or at none. Only they and the teacher change their seat. Deleting a table leaves its students with none.
12. **Names.** No two students of a class go by alike names, even if they join or are renamed at the same moment, and no two of its tables do. Names are alike if they differ only in case, in spaces at the ends, or in repeated spaces. A class shows a student by their name there everywhere, for past questions too. Only its teacher renames them, and that changes nothing but the one name.
13. **Removed students.** A removed student can't see the class or rejoin it until the teacher lets them back in. They lose their seat, and their answer to a first round that's still open. They keep their name, their groups and their other answers, so no closed question's figures change. No misunderstanding persists in them until they're let back in.
14. **Persistence.** A misunderstanding persists in a student who ends on it in two or more questions, one of which is the latest that tested them on it. Only questions that they answered both times count. The owner decided this.
15. **Repeats.** A repeat is a new question with the wording, options, correct answer, explanation and misunderstandings of a closed one in its class, the **earlier question**. It begins in its first round. Asking again changes no other question, nor any answer, group or total.
16. **Comparisons.** A closed repeat's comparison counts just those who answered the earlier question both times and ended right, and who answered the repeat's first round, each once. It names just those of them who began wrong. Only the teacher's own screen is sent it.
17. **Presses.** A press that the teacher has confirmed is carried out once, or she's told that it wasn't. That goes for any two presses on different things, however slow the connection.

## Other rules that a user would notice
Questions:
- A question has from two to six options.
- Wherever a question, an option or an explanation is shown in full, its spaces and line breaks are as the teacher typed them. Long lines wrap.
- A class holds up to 1,000 questions. A teacher can have 200 classes, and 10,000 questions in all. A copy or a repeat that wouldn't fit adds nothing, and she's told why.
- Misunderstandings are matched by name within a class, ignoring case and spaces at the ends. Renaming one changes it in every question, and giving it another's name merges the two.
- Each press of **Copy as a new draft** makes a copy, even if the last is still on its way. Pressing **Ask**, **Ask again** or **Take back** twice on one question counts once.
- Taking an open question back makes it the first draft again, and throws away its answers and messages.
- Deleting a question takes it out of every report. The others keep their numbers, and its repeats become ordinary questions.
- A question can be asked again many times, and so can a repeat. A repeat is labeled "Repeat of question 1" on its own pages, on the projector and in the lists of questions. Taking it back or copying it gives an ordinary draft.

Rounds and results:
- A student can change their answer until its round closes, and their last press counts. The first answer isn't carried over, so they have to answer again to be counted.
- The first round can't be closed until someone has answered. The teacher is asked before she closes a round that some students haven't answered.
- The teacher sees the totals as they come in. The projector view shows only how many have answered, and the groups, until the question closes.
- A student can send up to 50 messages about one question.
- Once a question has closed, students see the correct answer, the explanation, the totals, the moves and the misunderstanding behind each wrong option.
- An option's two bars count everyone who answered in that round. Every other figure about a closed question counts only those who answered both times.
- A comparison gives the option that each student whom it names began on. If there's nobody to count, it says so.

Tables and groups:
- A class has up to 100 tables, listed in the order added. A table's name isn't blank, and has up to 40 characters.
- A seat can be changed at any time, and the last change counts. It lasts from question to question, even one that's taken back.
- A pool's groups are threes, with one or two pairs if its size calls for that.
- Groups are numbered across the class, table by table in the list's order, with the rest's last. A table's threes come before its pairs.
- The projector and the teacher's list put groups under their tables' names, and the rest's under "No table". Whole-room groups have no table. Her list sets tables side by side where they fit.
- A student's page names their group's table. It tells them to go there if they sat elsewhere, or nowhere, when the round closed.

Students' names:
- A student who first joins a class goes by their account's name there, and their own page says what they go by. If it's taken, it gets " (2)", or the lowest number above that which makes it free, even past 100 characters. Classes that were saved without these names get them when the server starts, and of those that are alike, the oldest account keeps its own.
- The teacher can rename any student at any time, even a removed one. The new name isn't blank, and has up to 100 characters. One that's taken is refused, with the reason.

### Decided by the owner
- **Groups stay threes, to keep the totals hidden.** Mixing needs threes when few disagree, and if there were pairs at other times, the room could count the groups to learn how it had split.
- **Any account may start a class, within the limits above.** So one account can keep about 190 MB, and anyone can make more accounts.
- **Anyone with the code joins without approval,** and the projector shows the code. So one person can answer from several accounts.
- **A disabled account stays in its classes,** and is waited for in each round, until the teacher removes it.
- **Someone who missed the first round may answer in the second.** They get no group, and count in the second round's totals but not as a change of mind.
- **Partners aren't shown each other's answers.** In a small class, that would give away the totals. Some hints can't be avoided: a partner probably disagrees, a group that finds it agrees knows that its option is the most popular in its pool, and once a tiny class's totals are shown, its students can work out who chose what.
- **A student may see their own answers to a question whose results are hidden,** though those are a hint.
