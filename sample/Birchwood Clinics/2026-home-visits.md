# Proposal for Birchwood Clinics

Dear Dr. Owen Rees,

Thank you for meeting us in Cardiff on 2 June. Brightline has planned routes since 2011, and we would be glad to plan yours.

## What we found

Your 18 nurses visit patients from Penarth to St. Mellons. The nurses plan each day by hand, and patients are told only to expect a visit before noon.

## What we propose

We will begin with a workshop for your team, and then run a pilot for four weeks. Our project manager will travel with the nurses, so that the plan fits what patients need. Training is included.

## Price

The fee is £31,500, payable within 30 days. It includes support for the first year.

Kind regards,
Sam Okafor, Brightline
