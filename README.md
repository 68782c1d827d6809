# Call Offer and Answer

A library that parses a call's SDP offer and writes the answer, for a server in C++.
