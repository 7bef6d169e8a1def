# Canceled forecast liability

A library that checks a supplier's claim after a manufacturer cuts its orders.
