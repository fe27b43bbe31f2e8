# Storage unit arrears desk

An HTTP service on Postgres where self-storage managers rent out units, record payments, and take overdue accounts through notices, lockout and lien steps.
