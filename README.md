# Lock Station Line Server

A TCP server for the lockout stations and supervisors' panels of a press line. SPEC.md says what it's for.
