# Notes

## Open questions
- **What does a valve that says nothing deliver?** Until it reports a day's total, that day's plan counts as delivered, and the report then corrects the balance. That errs toward too little water, since the spec's promise is about too much.
- **What does a day without weather count as?** No rain, and the month's usual evaporation from the orchard file. So "the room in the root zone" is the room by what's known when the valve asks.
- **How far are the driest blocks favored?** Strictly: a block gets only what's left once every drier block that has yet to ask could be filled. Sharing the shortfall out would be the other reading.
- **Who may ask?** The spec doesn't say, and a UDP sender is easy to forge, so every datagram is signed.

## Rules that must always hold
1. A delivery is counted once, however many requests mention it, and in whatever order they arrive.
2. The liters planned for a day never exceed that day's ration.
3. A valve is never told to deliver more than its root zone has room for.
4. Late weather gives the same balance as it would have if it had arrived on time.
5. When water is short, a wetter block doesn't get water that a drier one needs, whichever wakes first.
6. No pulse is more than the soil can take at once, and each has soaked in before the next.
7. Whatever the server has answered survives a crash.
