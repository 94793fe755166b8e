.grams { white-space: nowrap }
