# Final Mail Delivery Agent
An LMTP server (RFC 2033) that takes one message for many recipients, and answers separately for each.
