Support for Northwind Dairy

Brightline will answer your team's calls from 5:30 each morning, before the first tanker leaves Leeds. Please write to priya@northwind.example if the hours should change.

The fee is £9,600 a year, payable within 30 days.
