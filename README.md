# Wireless Channel Adviser

A UDP server for a home router, which turns each access point's scan into channel advice. So far it takes radar reports.
