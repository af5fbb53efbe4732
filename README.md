# Bank file exchange mailbox

An HTTP mailbox that passes settlement files between a payments company and its banks, in order.
