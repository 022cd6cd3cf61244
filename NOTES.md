# Notes

## Open questions
SPEC.md leaves these open. Each has the answer that the service gives today.
- **Who are a failed release's neighbors?** Every system that it depends on or that depends on it,
  however indirectly. Routine releases of the failed system itself are blocked too.
- **Does a failure block an emergency?** Yes, except an emergency on the failed system, which may be
  the fix. That one waits only for the failed release's rollback time.
- **What may an emergency ignore?** Freezes and staff hours, since SPEC.md binds only routine
  releases to them, so its approver has to know that its owner is on hand. It still waits for a
  related release that has begun, and for related emergencies that were approved before it.
- **May an admin approve her own emergency?** Yes, since a startup may have only one admin.
- **What if new facts cut into a release that has begun?** It can't be moved. A freeze, a change of
  hours or a failure is saved anyway, and the reply lists the release as `at_risk`. A dependency that
  would relate two releases that are both under way is refused until one ends.
- **May one person own two unrelated releases at the same time?** Yes.

## Rules that must always hold
1. Two systems are never booked to change together if either depends on the other, however
   indirectly. Nor are two releases of one system. Observation and rollback time count.
2. My routine release is booked only where its rollout, observation and a full rollback all fit in
   my hours, and outside every freeze.
3. I get the earliest opening that there is, and my routine request moves nobody else.
4. Nothing related to a failed release begins until the failure is cleared, apart from an approved
   emergency on the failed system.
5. Displaced releases keep their relative order, and none is lost.
6. An emergency displaces nothing until an admin approves it, and nothing moves a release that has
   begun.
7. Only I or an admin can cancel or report on my release, and only an admin changes systems,
   freezes, hours and people.
