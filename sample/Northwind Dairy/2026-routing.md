# Proposal for Northwind Dairy

Dear Priya Nair,

Thank you for showing us around the Leeds depot on 14 March. Brightline has planned delivery routes since 2011, and we would be glad to plan yours.

## What we found

Your 42 tankers collect milk from farms across West Yorkshire. Each route is planned by hand, and a late tanker can spoil a whole load of milk. We think that better planning would save 12% of your mileage.

## What we propose

We will begin with a workshop for your team, and then run a pilot for six weeks. During the pilot, our project manager will ride with your drivers and adjust the plan each week.

After the pilot, we will train your staff to plan routes themselves. Training takes place at your own site, so nobody has to leave Leeds, and no milk waits on a tanker while they learn.

## Price

The fee is £48,000, payable within 30 days. It includes support for the first year.

Kind regards,
Sam Okafor, Brightline
