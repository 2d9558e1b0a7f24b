// Reads traditional and RFC 5424 syslog messages, and writes each as one line of RFC 5424.

import ./arrival
import ./modern
import ./traditional
