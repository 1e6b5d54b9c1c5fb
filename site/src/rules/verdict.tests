expect grade(200, 200, 50, 50) == Verdict { stars: 3, percent: 100, scars: 50 }
expect grade(200, 200, 51, 50) == Verdict { stars: 2, percent: 100, scars: 51 }
expect grade(299, 300, 10, 50) == Verdict { stars: 1, percent: 99, scars: 10 }
expect grade(180, 200, 10, 50).stars == 1
expect grade(179, 200, 10, 50).stars == 0

expect grade(200, 200, 90, 50).beats(grade(199, 200, 10, 50))
expect grade(200, 200, 40, 50).beats(grade(200, 200, 41, 50))
expect not grade(200, 200, 40, 50).beats(grade(200, 200, 40, 50))
