# Proposal for Cobalt Cycles

Dear Mei Tanaka,

Thank you for inviting us to New Street. Brightline has planned routes since 2011, and we would be glad to plan yours.

## What we found

Your couriers carry 900 parcels a day across Birmingham. The couriers choose their own routes, and the parcels at the bottom of a bag arrive last, however urgent those parcels are.

## What we propose

We will begin with a workshop for your team, and then run a pilot for three weeks. Our project manager will ride with the couriers. Training is included.

## Price

The fee is £22,750, payable within 30 days. It includes support for the first year.

Kind regards,
Sam Okafor, Brightline
