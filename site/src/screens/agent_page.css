.statements .amount { min-width: 6rem; text-align: end; }
