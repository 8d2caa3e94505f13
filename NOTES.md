# Notes

## Open questions
None.

## Rules that always hold
Who may see and do what:
- A **visitor** can only sign in or create an account.
- Anyone with an account can start a class, or join one with its code. Nobody joins a class without its present code.
- A class's **teacher** writes its questions, opens and closes their rounds, and sees every answer and every group's messages. Nobody else changes the class, its tables or its questions.
- A **student** sees the questions that have been asked in their class, their own answers, the class's tables and their own seat, and their own group and its messages. They're never shown a draft, or what a named classmate answered.
- **Staff and admins** look after accounts. That gives them no way into a class.

The brief's rules:
1. A question has one correct option, and each wrong option names a misunderstanding.
2. Students see neither the correct answer nor the class totals until the second round closes. So the pools, and how many groups of each size each has, depend only on who answered and where they sat. What each way of grouping would give is sent to neither a student nor the projector. While any question is open, students aren't sent the answer, explanation, misunderstandings or totals of a closed question of the class that has exactly its wording. The wording is the question's own text, so it doesn't matter what its options are, or how it was made. Nor does a tab that has shown the open question show those results to a student or on the projector, even briefly, whatever the network does.
3. Everyone who answered in the first round lands in exactly one group of two or three, from their own pool, unless they answered alone.
4. Groups mix different answers wherever they can: no other grouping of the same pools would give more students someone to disagree with.
5. Changes of mind count only students who answered both times.

What those rest on:

6. A question goes from draft to first round to second round to closed, and never skips a step or goes back. A repeat is written and asked at once, so it begins in its first round.
7. Once a question has been asked, its wording, its options and its correct answer don't change.
8. Only a student of the class answers, only for themselves, and only while that round is open. An answer that arrives late is refused, and is never counted in the next round.
9. Groups and their tables' names don't change once they're made, whatever happens to tables or seats. A student is told of all their partners, and nobody else.
10. Only a group's members write to it, in their own names, during the second round.
11. A class has at most one question open at a time.
12. No two students of a class go by alike names, even if they join or are renamed at the same moment. Names are alike if they differ only in case, in spaces at the ends, or in repeated spaces. Removed students' names count.
13. Only a class's teacher renames its students, and a rename changes no answer, group or count.
14. A student sits at one of their class's tables, or at none. Only they and the teacher change their seat. Deleting a table leaves its students with none, and a removed student has none.
15. No two tables of a class have alike names, by rule 12.
16. Across the **whole room**, or in a class without tables, those who answered are one pool. **At tables**, it goes by where they sit when the first round closes:
    - Each table at which two or more answered is a pool.
    - All the others, alone at a table or without one, are one more pool: the rest.
    - If the rest is one student, they join the smallest table's pool, the earliest listed on a tie, and their seat doesn't change. If there's no such pool, they answered alone.

Asking again:

17. A **repeat** is a new question with the wording, options, correct answer, explanation and misunderstandings of a closed one in its class, the **earlier question**. Asking again changes no other question, nor any answer, group or total.
18. A closed repeat's **comparison** counts just those who answered the earlier question both times and ended right, and who answered the repeat's first round, each once. It names just those of them who began wrong. Only the teacher's own screen is sent it.

Presses and the report:

19. A press that the teacher has confirmed is carried out once, or she's told that it wasn't. That goes for any two presses on different things, however slow the connection.
20. A misunderstanding persists only in students who are still in the class, and removing one changes no closed question's figures. Letting them back in puts them back in the report.

## Other things that a user would notice
- A question has from two to six options.
- Wherever a question, an option or an explanation is shown in full, its spaces and line breaks are as the teacher typed them. Long lines wrap.
- A class holds up to 1,000 questions. A teacher can have 200 classes, and 10,000 questions in all. A copy that wouldn't fit adds nothing.
- Each press of **Copy as a new draft** makes a copy, even if the last is still on its way. Pressing **Ask**, **Ask again** or **Take back** twice on one question counts once.
- A question that's being written or edited stays on the teacher's device until she saves it or cancels, even if she signs out. Only her account is shown it.
- A student can change their answer until its round closes, and their last press counts. The first answer isn't carried over, so they have to answer again to be counted.
- A class has up to 100 tables, listed in the order added. A table's name isn't blank, and has up to 40 characters. Classes that were saved before tables have none.
- A student chooses a table on their own page, and the teacher can seat anyone who hasn't been removed. Either may do so at any time, and the last change counts. A seat lasts from question to question, even one that's taken back. A student who is let back in has none.
- In a class with tables, the teacher closes each first round at tables or across the whole room, from her own screen or the projector. Until then her own screen shows how many of those who have answered would have someone to disagree with each way.
- A pool's groups are threes, with one or two pairs if its size calls for that. Students who chose the same option are shuffled each time, but which options meet in a group follows from the pool's totals. So four who all chose differently always get the same pairs for the same answers, and two rare options may never meet.
- Groups are numbered across the class, table by table in the list's order, with the rest's last. A table's threes come before its pairs.
- A group has its table's name as that was when the group was made. The rest's groups and whole-room groups have no table. The projector and the teacher's list put groups under those names, and the rest's under "No table". Her list sets tables side by side where they fit.
- A student's page names their group's table. It tells them to go there if they sat elsewhere, or nowhere, when the round closed. Moving afterward doesn't change what it says.
- Closing at tables in a class whose last table has just been deleted groups the whole room.
- The first round can't be closed until someone has answered. The teacher is asked before she closes a round that some students haven't answered.
- The teacher sees the totals as they come in. The projector view shows only how many have answered, and the groups, until the question closes.
- Once a question has closed, students see the correct answer, the explanation, the totals, the moves and the misunderstanding behind each wrong option, except while rule 2 hides them.
- An option's two bars count everyone who answered in that round. Every other figure about a closed question counts only those who answered both times.
- Taking an open question back makes it the first draft again, and throws away its answers and messages.
- Deleting a question takes it out of every report. The others keep their numbers, and its repeats become ordinary questions.
- **Ask again** is refused, with the reason, while another question is open or if a new question wouldn't fit the limits. A question can be asked again many times, and so can a repeat.
- A repeat is numbered, run and counted like any other question. It's labeled "Repeat of question 1" on its own pages, on the projector and in the lists of questions. Taking it back or copying it gives an ordinary draft.
- A comparison lists its students by name, each with the option that they began on. Removed students count in it, as their answers do elsewhere. If there's nobody to count, it says so.
- A tab that's offline goes on hiding results after the open question has closed, until it's online again.
- The results that an open repeat hides stay hidden even if its earlier question is deleted meanwhile.
- Misunderstandings are matched by name within a class, ignoring case and spaces at the ends. Renaming one changes it in every question, and giving it another's name merges the two.
- A removed student can't rejoin with the code until the teacher lets them back in. If the first round is open, their answer is dropped. Otherwise their answers still count, and they stay in their group.
- A student who joins a class goes by their account's name there. If that's taken, it gets " (2)", or the lowest number above that which makes it free, even past 100 characters. Joining twice, or being removed and let back in, changes no name.
- Only the table under **Students** is in a dictionary's order. A comparison, the report and "Waiting for" sort names by their characters' codes, as in Bo, Zoe, ann, Émile. **Tables** ignores case, but also puts Émile after Zoe.
- Invisible characters in a name are kept, and don't count as blank. So a student's or a table's name can look empty, or just like another. One with a right-to-left override turns the names after it on that line backward, on partners' pages and the projector. The teacher can rename that student.
- A class shows a student by that name everywhere, for past questions too. Their own page for the class tells them what it is.
- The teacher can rename a student from the list of students, even a removed one, and even while a question is open. The new name isn't blank, and has up to 100 characters. One that's alike to another student's is refused, with the reason. The student's account and their other classes don't change.
- Classes that were saved without these names get them when the server starts. Of those with alike names, the oldest account keeps its own, and the rest get numbers, which then stay.
- A student can send up to 50 messages about one question.

### Decided by the owner
- **Groups stay threes, to keep the totals hidden.** Mixing needs threes when few disagree, and if there were pairs at other times, the room could count the groups to learn how it had split.
- **Any account may start a class, within the limits above.** So one account can keep about 190 MB, and anyone can make more accounts.
- **Anyone with the code joins without approval,** and the projector shows the code. So one person can answer from several accounts.
- **A disabled account stays in its classes,** and is waited for in each round, until the teacher removes it.
- **Someone who missed the first round may answer in the second.** They get no group, and count in the second round's totals but not as a change of mind.
- **Partners aren't shown each other's answers.** In a small class, that would give away the totals. Some hints can't be avoided: a partner probably disagrees, a group that finds it agrees knows that its option is the most popular in its pool, and once a tiny class's totals are shown, its students can work out who chose what.
- **Earlier results stay hidden while their question is asked again,** by rule 2. A student may still see their own earlier answers, though those are a hint.
- **A misunderstanding persists per student:** when one who is still in the class ends on it in two or more questions, one of which is the latest that tested them on it. Only questions that they answered both times count.
