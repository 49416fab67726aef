# Notes

## Open questions
The brief leaves these open. Each says what the app does today.

- **What does it cost to keep both plans alive?** Only one plan will lose, so the app doesn't add the two together. It draws a staircase for each call, and takes the higher one as the most that waiting can cost.
- **Can a call be taken back?** No. People start canceling as soon as it's made, so the other plan may be gone.
- **Can something be confirmed before the call?** Yes, since that's what gives an old screen its Confirm button. It doesn't change what a call costs, and if its plan loses it goes on the list to cancel.
- **What if a free cancellation runs out after the call, before anyone has canceled?** The cost of the call stays as it was when the call was made. The list warns that the free time has ended.
- **Are there deposits or part refunds?** No. A late cancellation loses the whole cost. A deposit can be entered as an arrangement of its own.

## Rules that always hold
Who may see and do what:

- A visitor sees nothing but the sign-in form. Anyone may create an account.
- Anyone with an account may start a fair, and is then its organizer.
- Only a fair's crew can see anything of it. Running the site, as an admin or staff, shows nobody's fair.
- Joining a crew takes its link, which only the organizer is shown. Nobody is put on a crew by someone else.
- Everyone on the crew sees all of the fair's arrangements and lists, and may add arrangements.
- An arrangement is only changed by the person who looks after it, or by the organizer.
- Only the organizer changes the fair itself, or takes someone else off its crew.

The call:

- Only the organizer makes the call.
- A call is made once. It can't be changed or backdated.
- The cost of a call is the sum of the unneeded arrangements whose free cancellation time has passed.
- Waiting never makes a call cheaper, and the staircase shows what a call would really cost.
- The organizer is never held to a cost that they weren't shown.
- After the call, nobody can confirm an arrangement from the losing plan, even from an old screen.
- After the call, nothing joins or leaves the losing plan, and its costs and times stay as they were.
- Nothing that the fair needs, or may still need, is marked as canceled.
- Every arrangement is on the list of exactly one person, who is on the crew.

## Other rules
- At the very moment of its last free time, an arrangement is still free to cancel. The server's clock decides.
