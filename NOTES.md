# Notes

## Open questions
- **Should a car wait to be loaded before it moves on?** SPEC.md only says that the waybill moves on at delivery. For now the train that left a car isn't sent back for it on the same run, and any other train may be.
- **Should two switch lists ever name the same car?** For now they can, since a list reserves neither cars nor room. The first report wins, and the other crew's list changes when they next ask for it.

## Rules that must always hold
1. Every car is in exactly one place: on one siding or in one train. No car gets lost.
2. The cars on a siding are never longer, together, than the siding.
3. A waybill moves on one step when its car is delivered. A refused spot, or any other report, leaves it where it was.
4. No two trains hold a warrant for the same stretch, or stand on the same stretch.
5. No train moves without a warrant.
6. Only the superintendent changes the layout, only a dispatcher makes up trains and grants warrants, and a crew reports only for its own train.
7. A switch list never asks for a move that would be refused, as things stand.
