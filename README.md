# Coursework grading runners

An HTTP service that hands students' submissions to grading machines, and keeps their marks.
