# A morning's workshop, as a board app with a few bugs sent it.
group pains - Pain points
group billing pains Billing
note n1 billing Invoices arrive late
note n2 pains Nobody owns onboarding
voter ana 2
save

# The app drops a group into its own child, and then gives a new note an old note's id.
nest pains billing
note n3 billing Prices are unclear
note n2 pains Support closes at noon
vote ana n2 1
vote ana n3 2
rewrite n1 Invoices arrive a month late
