== Wanderung | 10pt | 62mm 80mm
Wer früh am Tag ins Tal hinunter wandert, findet
die Wiesen noch voller Tau. Vor der Tränke
warten die Tiere, und über dem Wald flimmert die
Luft. Am Abend fährt das letzte Tram.
