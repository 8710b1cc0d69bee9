clear: surname -> score
INFLUENCED: surname -> rank
  example/admissions.py:16  reads surname               applicants.sort(key=lambda a: a["surname"])
  example/admissions.py:16  returns it
  example/admissions.py:16  decides the order
  example/admissions.py:22  numbers them in that order  for place, applicant in enumerate(applicants, 1):
  example/admissions.py:22  sets place
  example/admissions.py:23  sets rank                   applicant["rank"] = place
clear: surname -> bursary
clear: postcode -> score
clear: postcode -> rank
approved: postcode -> bursary (widening access)
  example/admissions.py:9   reads postcode  if applicant["postcode"].split()[0] in LOW_INCOME_AREAS:
  example/admissions.py:9   branches on it
  example/admissions.py:10  sets bursary    applicant["bursary"] = 2000

Failed: 1 influenced, 1 approved, 4 clear.
