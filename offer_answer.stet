// Answers a call's SDP offer.
