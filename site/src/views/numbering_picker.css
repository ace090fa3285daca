select { width: auto; margin-inline-start: auto }

@media print { select { display: none } }
